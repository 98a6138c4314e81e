import ./helpers { deep_and_lower, opening_tune }
import ./music/dials { Dials, Voice }
import ./music/draft { Note }
import ./search/edits

// The advice for the opening tune under these dials, with some notes locked. Singer 3 is Dad.
fn advice_under(setting: Dials, locks: [(Int, Pitch)]) -> Text {
  var tune = Draft { ..opening_tune(), dials: setting }
  for (note, locked) in locks {
    tune.notes[note] = Note { ..tune.notes[note], pitch: locked, standing: :locked }
  }

  theirs = Song("", edits.mend(tune, 1)).with_names(["", " ", "Dad", ""])
  :stuck(stuck) = theirs.outcome else panic("the search should have given up")
  advice(stuck, theirs)
}

test "an unreachable lock names just those who can't reach it, and what each would sing" {
  setting = Dials {}.with_voice(2, Voice { ..deep_and_lower, high: 61 })
  expect advice_under(setting, [(21, 74)])
    == "In bar 7, “Ev” is locked on D5, so Dad would sing D4, above their highest note, C♯4. "
      + "Unlock it, move it or widen the range."
  expect advice_under(setting, [(0, 43)]).contains(
    "so singers 1 and 2 would sing G2, below their lowest note, C4, and Dad would sing G1, below their lowest note, A2."
  )
}

test "a clash names just the singers for whom it's one" {
  // Singers 1 and 2 have these notes a fifth apart, and singers 2 and 3 a fourth.
  setting = Dials { allowed: [:unison, :third, :fifth, :sixth] }.with_voice(2, deep_and_lower)
  expect advice_under(setting, [(0, 69), (7, 62)])
    == "In bars 1 and 3, two locks clash: Dad's A3 on “Light” is a fourth below singer 2's D4 on “Leave”. "
      + "Move or unlock one, or allow fourths."
}

test "a clash names every pair that it troubles, and each interval that they'd need" {
  setting = Dials { allowed: [:unison, :third, :sixth] }.with_voice(2, deep_and_lower)
  expect advice_under(setting, [(0, 69), (7, 62)])
    == "In bars 1 and 3, two locks clash: singer 1's D4 on “Leave” is a fifth below singer 2's A4 on “Light”. "
      + "So do Dad's A3 and singer 2's D4. Move or unlock one, or allow fourths and fifths."
}

test "it says so if no pitch is within everyone's reach, with or without locks" {
  setting = Dials {}.with_voice(2, Voice { ..deep_and_lower, octave: :higher })
  expect advice_under(setting, [])
    == "No pitch is within everyone's reach. Change a range or an octave."
  expect advice_under(setting, [(0, 81)])
    .starts_with("No pitch is within everyone's reach. In bar 1,")
  expect advice_under(setting, [(0, 81)])
    .contains("Dad would sing A6, above their highest note, D4.")
}
