// A rough sketch for the search to aim at: a few chords, and a line that rises and falls.
import math { pi }
import random { Rng }
import ../music/dials { foot }
import ../music/draft { Draft }
import ../music/pitch { Key, Pitch }

// `root` counts steps of the scale up from the home note.
table Chord   | root: Int {
  tonic       | 0
  subdominant | 3
  dominant    | 4
  submediant  | 5
}

// The step of the scale for each number of semitones above the home note, in major or minor.
const scale_steps = [0, 1, 1, 2, 2, 3, 3, 4, 5, 5, 6, 6]

fn Chord.has(self, key: Key, written: Pitch) -> Bool {
  (scale_steps[key.above_home(written)] - @root).floor_mod(7) is 0 | 2 | 4
}

// `chords` has one for each foot, and repeats. `heights` has a pitch to aim at for each bar line.
pub type Plan { chords: List<Chord>, heights: List<F64> }

pub fn Plan.new(tune: Draft, edit rng: Rng) -> Plan {
  Plan { chords: choose_chords(tune, edit rng), heights: choose_heights(tune, edit rng) }
}

// The chords repeat often enough for all the singers to be on the same one, and come home by way of
// the dominant for the last note.
fn choose_chords(tune: Draft, edit rng: Rng) -> List<Chord> {
  period = tune.bars.gcd(tune.dials.gap) * tune.dials.meter.feet
  ending = tune.notes[tune.notes.size - 1].start / foot % period
  List.filled_by(period, beat => {
    if beat == 0 or beat == ending { return Chord.tonic }
    if (beat + 1) % period == ending { return Chord.dominant }
    Chord.all[rng.below(Chord.all.size)]
  })
}

fn choose_heights(tune: Draft, edit rng: Rng) -> List<F64> {
  (low, high) = tune.dials.compass()

  // A very wide range isn't used to its ends, which would make the tune hard to sing.
  span = min(F64(high - low), 19.0)
  middle = F64(low + high) / 2.0
  lean = 0.8 + rng.float()
  List.filled_by(tune.bars + 1, bar => {
    arch = (pi * (F64(bar) / F64(tune.bars)).pow(lean)).sin()
    middle + span * (0.7 * arch - 0.6 + 0.5 * rng.float())
  })
}

// How badly a pitch suits a note, leaving aside the other notes.
pub fn Plan.cost(self, tune: Draft, position: Int, written: Pitch) -> F64 {
  note = tune.notes[position]
  key = tune.dials.key
  chord = @chords[note.start.floor_div(foot).floor_mod(@chords.size)]
  var cost = 0.45 * (F64(written) - @height_at(tune, note.start)).abs()
  if note.start % foot == 0 and not chord.has(key, written) { cost += 6.0 }
  if position == 0 and not Chord.tonic.has(key, written) { cost += 4.0 }
  if position == tune.notes.size - 1 and key.above_home(written) != 0 { cost += 25.0 }
  cost
}

fn Plan.height_at(self, tune: Draft, tick: Int) -> F64 {
  bar_ticks = tune.dials.bar_ticks()
  bar = max(tick, 0) / bar_ticks
  through = F64(max(tick, 0) % bar_ticks) / F64(bar_ticks)
  @heights[bar] * (1.0 - through) + @heights[bar + 1] * through
}
