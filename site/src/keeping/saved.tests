import ../helpers { Shape, verse_of }
import ../music/dials { Amount, Meter }

test "a round comes back from its link note for note" (
  shapes: List<Shape>,
  meter: Meter,
  bounce: Amount,
  seed: u8,
) {
  tune = edits.compose(verse_of(shapes), Dials { meter, bounce }, seed).tune()
  kept = Song {
    title: "Für Zoë",
    outcome: edits.set_locked(tune, [seed % tune.notes.size], true, 0),
  }

  expect from_code(to_code(kept)) == kept
}

test "a saved song with notes missing is refused" {
  var damaged = Saved.of(song.examples[0].song())
  _ = damaged.notes.pop()
  expect damaged.song() is none
}

test "a saved song that breaks the rules is mended" {
  var forged = Saved.of(song.examples[0].song())
  forged.notes[0] = (81, each(0, -5, Int.max_value()), :grown)
  mended = forged.song() else panic("it has the right number of notes")
  expect mended.outcome is :found(_) and mended.outcome.tune().notes[0].pitch <= 74
}
