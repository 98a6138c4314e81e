// Chooses the octave for a singer whose own range is being set.
import ../music/dials { Dials, Octave, Voice }
import ../music/draft { Draft }
import ../music/pitch { Pitch }
import ./edits { still_fits }

// Takes the first octave that keeps the tune, and failing that, the first that leaves most pitches
// within everyone's reach.
pub fn choose(tune: Draft, singer: Int, low: Pitch, high: Pitch) -> Octave {
  // The tune is never given up while some octave would keep it.
  claim every octave: Octave {
    if still_fits(tune, trying(tune, singer, low, high, octave)) {
      still_fits(tune, trying(tune, singer, low, high, result))
    }
  }

  order: List<Octave> = [tune.dials.voice(singer).octave, :as_written, :lower, :higher]
  for octave in order {
    if edits.refit(tune, trying(tune, singer, low, high, octave)) is not none { return octave }
  }

  order.max_by(octave => trying(tune, singer, low, high, octave).reach().size)
    else panic("there are four to try")
}

fn trying(tune: Draft, singer: Int, low: Pitch, high: Pitch, octave: Octave) -> Dials {
  tune.dials.with_voice(singer, Voice { low, high, octave })
}
