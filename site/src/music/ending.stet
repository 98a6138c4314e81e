// How a round ends: everyone holds the note that they're on, and then they all stop at once.
import ./dials { foot }
import ./draft { Draft }
import ./pitch { Pitch }
import ./round { Round }

const bars_held = 2

// `note` is a position in the verse, and `pitch` is as it's really sung.
pub data Hold { key singer: Int, note: Int, pitch: Pitch }

// The chord is held from the tick `begins` until `stops`. `is_put_off` says that it comes after the
// last syllable, whose own chord would clash.
pub type Ending {
  pub readonly begins: Int,
  pub readonly stops: Int,
  pub readonly chord: List<Hold>,
  pub readonly is_put_off: Bool,
}

pub fn Ending.of(finished: Round) -> Ending {
  spec setting = finished.draft.dials
  spec due = reaches_the_end_twice(finished.draft, setting.singers - 1)

  // The hold begins on the last singer's last syllable, unless that clashes, and lasts two bars.
  claim result.is_put_off == clashes_at(finished, due)
  claim if result.is_put_off {
    due < result.begins < due + foot and result.begins.floor_mod(foot) == 0
  } else {
    result.begins == due
  }

  claim result.stops == result.begins + 2 * setting.meter.feet * foot
  claim result.is_sung_in(finished)

  // Nobody is cut short, and nobody is left holding a forbidden interval.
  claim every singer in 0..setting.singers {
    result.begins >= reaches_the_end_twice(finished.draft, singer)
  }

  claim every second in 1..setting.singers {
    every first in 0..second {
      setting.allowed.has(pitch.interval(result.chord[first].pitch, result.chord[second].pitch))
    }
  }

  tune = finished.draft
  cue = tune.dials.ticks_behind(tune.dials.singers - 1)
    + tune.lap()
    + tune.notes[tune.notes.size - 1].start

  // A round may clash between strong beats, but a chord that's held sounds on them.
  is_put_off = not is_allowed(tune, chord_at(finished, cue))
  begins = if is_put_off { cue.ceil_div(foot) * foot } else { cue }
  Ending {
    begins,
    stops: begins + bars_held * tune.dials.bar_ticks(),
    chord: chord_at(finished, begins),
    is_put_off,
  }
}

// The tick at which a singer starts the verse's last syllable for the second time.
spec fn reaches_the_end_twice(tune: Draft, singer: Int) -> Int {
  bars_gone = singer * tune.dials.gap + tune.bars
  bars_gone * tune.dials.meter.feet * foot + tune.notes[tune.notes.size - 1].start
}

spec fn clashes_at(finished: Round, tick: Int) -> Bool {
  tune = finished.draft
  any second in 1..tune.dials.singers {
    any first in 0..second {
      finished.sung_by(first, tick) is some(one)
        and finished.sung_by(second, tick) is some(other)
        and not tune.dials.allows(
          tune.dials.sung(first, tune.notes[one].pitch),
          tune.dials.sung(second, tune.notes[other].pitch),
        )
    }
  }
}

// The chord has each singer in order, with the note that they're on as it begins, in their octave.
pub spec fn Ending.is_sung_in(self, finished: Round) -> Bool {
  tune = finished.draft
  @chord.size == tune.dials.singers and every singer, hold in @chord {
    hold.singer == singer
      and finished.sung_by(singer, @begins) == hold.note
      and hold.pitch == tune.dials.sung(singer, tune.notes[hold.note].pitch)
  }
}

fn chord_at(finished: Round, tick: Int) -> List<Hold> {
  claim is_allowed(finished.draft, result) == not clashes_at(finished, tick)
  claim if tick.floor_mod(foot) == 0 { is_allowed(finished.draft, result) }

  tune = finished.draft
  chord = List.filled_by(tune.dials.singers, singer => {
    note = finished.sung_by(singer, tick) else panic("everyone has come in by the end")
    Hold { singer, note, pitch: Pitch(tune.dials.sung(singer, tune.notes[note].pitch)) }
  })

  prove every second in 1..chord.size {
    every first in 0..second {
      if tick.floor_mod(foot) == 0 { tune.dials.allows(chord[first].pitch, chord[second].pitch) }
    }
  } by {
    if tick.floor_mod(foot) == 0 {
      round.sung_notes_agree(finished, tick, first, chord[first].note, second, chord[second].note)
    }
  }

  chord
}

fn is_allowed(tune: Draft, chord: [Hold]) -> Bool {
  claim result == every second in 1..chord.size {
    every first in 0..second { tune.dials.allows(chord[first].pitch, chord[second].pitch) }
  }

  for second in 1..chord.size {
    for first in 0..second {
      if not tune.dials.allows(chord[first].pitch, chord[second].pitch) { return false }
    }
  }

  true
}
