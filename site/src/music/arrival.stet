// When a singer comes in, told as a family would follow it: by where the first singer has got to.
import ./draft { Draft }
import ./round

// The first singer has been round `laps` times already, and has reached `tick` of the tune.
pub data Arrival { key singer: Int, laps: Int, tick: Int }

pub fn Arrival.of(tune: Draft, singer: Int) -> Arrival {
  require 0 <= singer < tune.dials.singers

  // That's the very moment at which the choir brings them in, and it's within one time round.
  claim result.singer == singer
  claim result.laps * tune.lap() + result.tick == round.comes_in_at(tune, singer)
  claim tune.notes[0].start <= result.tick < tune.notes[0].start + tune.lap()

  wait = tune.dials.ticks_behind(singer)
  Arrival { singer, laps: wait / tune.lap(), tick: tune.notes[0].start + wait % tune.lap() }
}
