import ../helpers { opening_tune }

// The opening tune runs from C♯4 to D5, and the others share C4–D5.
fn opening_in(present: Octave) -> Draft {
  tune = opening_tune()
  Draft { ..tune, dials: trying(tune, 2, 43, 81, present) }
}

test "the present octave stays if it keeps the tune" {
  present = each(Octave.as_written, Octave.lower)
  expect choose(opening_in(present), 2, 45, 81) == present
}

test "otherwise as written comes before lower, and lower is taken if only it keeps the tune" {
  expect choose(opening_in(:higher), 2, 45, 81) == :as_written
  expect choose(opening_in(:as_written), 2, 45, 62) == :lower
}

test "an octave that keeps the tune beats one that leaves more pitches" {
  // Lower would leave C4–A5, and reach every note, but it would make a fourth.
  var tune = opening_in(:as_written)
  tune.dials = Dials {
    singers: 2,
    gap: 4,
    high: 81,
    allowed: [:unison, :third, :fifth, :sixth],
  }.with_voice(0, Voice { low: 45, high: 62, octave: :lower })

  expect choose(tune, 0, 45, 74) == :as_written
}

test "if none keeps the tune, it takes the one that leaves most pitches, in the key or not" {
  // From F♯3 to F♯4, lower leaves nine pitches and as written leaves seven.
  expect choose(opening_in(:as_written), 2, 54, 66) == :lower
  expect choose(opening_in(:lower), 2, 56, 68) == :as_written
  expect choose(opening_in(:lower), 2, 72, 81) == :higher
}

test "a tie goes to the present octave, then as written, then lower" {
  // From G3 to G4, lower and as written each leave eight pitches.
  expect choose(opening_in(:lower), 2, 55, 67) == :lower
  expect choose(opening_in(:higher), 2, 55, 67) == :as_written

  // From G2 to A2, no octave leaves any.
  expect choose(opening_in(:higher), 2, 43, 45) == :higher
}
