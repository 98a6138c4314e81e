// How a round ends: everyone holds the note that they're on, and then they all stop at once.
import ./dials { foot }
import ./draft { Draft }
import ./pitch { Pitch }
import ./round { Round }

const bars_held = 2

// `note` is a position in the verse, and `pitch` is as it's really sung.
pub data Hold { key singer: Int, note: Int, pitch: Pitch }

// The chord is held from the tick `begins` until `stops`. `is_put_off` says that it comes after the
// last syllable, whose own chord would clash.
pub type Ending {
  pub readonly begins: Int,
  pub readonly stops: Int,
  pub readonly chord: List<Hold>,
  pub readonly is_put_off: Bool,
}

pub fn Ending.of(finished: Round) -> Ending {
  tune = finished.draft
  cue = tune.dials.entry(tune.dials.singers - 1)
    + tune.lap()
    + tune.notes[tune.notes.size - 1].start

  // A round may clash between strong beats, but a chord that's held sounds on them.
  is_put_off = not is_allowed(tune, chord_at(finished, cue))
  begins = if is_put_off { cue.ceil_div(foot) * foot } else { cue }
  Ending {
    begins,
    stops: begins + bars_held * tune.dials.bar_ticks(),
    chord: chord_at(finished, begins),
    is_put_off,
  }
}

fn chord_at(finished: Round, tick: Int) -> List<Hold> {
  tune = finished.draft
  List.filled_by(tune.dials.singers, singer => {
    note = finished.sung_by(singer, tick) else panic("everyone has come in by the end")
    Hold { singer, note, pitch: Pitch(tune.dials.sung(singer, tune.notes[note].pitch)) }
  })
}

fn is_allowed(tune: Draft, chord: [Hold]) -> Bool {
  for second in 1..chord.size {
    for first in 0..second {
      if not tune.dials.allows(chord[first].pitch, chord[second].pitch) { return false }
    }
  }

  true
}
