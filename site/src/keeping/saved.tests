import ../helpers { Shape, verse_of }
import ../music/dials { Amount, Meter }

test "a round comes back from its link note for note" (
  shapes: List<Shape>,
  meter: Meter,
  bounce: Amount,
  seed: u8,
) {
  tune = edits.compose(verse_of(shapes), Dials { meter, bounce }, seed).tune()
  kept = Song("Für Zoë", edits.set_locked(tune, [seed % tune.notes.size], true, 0))
  expect from_code(to_code(kept)) == kept
}

test "a link leaves out words that aren't on the score yet" {
  finished = song.opening.song()
  expect to_code(Song(finished.title, finished.outcome, unfit_text: "Congratulations"))
    == to_code(finished)
}

test "a link's names are cut to twelve characters" {
  var forged = Saved.of(song.opening.song())
  forged.names[3] = "Great-grandmother"
  expect forged.song()?.names == ["", "", "", "Great-grandm"]
}

test "a saved song with notes missing is refused" {
  var damaged = Saved.of(song.opening.song())
  _ = damaged.notes.pop()
  expect damaged.song() is none
}

test "a saved song that breaks the rules is mended" {
  var forged = Saved.of(song.opening.song())
  forged.notes[0] = (81, each(0, -5, Int.max_value()), :grown)
  mended = forged.song() else panic("it has the right number of notes")
  expect mended.outcome is :found(_) and mended.outcome.tune().notes[0].pitch <= 74
}

test "whatever notes a link has, it opens, and is then the same each time that it's saved" (
  shapes: [Shape; 11],
  setting: Dials,
  notes: [(Pitch, Int, Standing); 12],
) {
  forged = Saved { title: "", verse: verse_of(shapes).typed(), dials: setting, notes: notes.list() }
  opened = forged.song() else panic("it has the right number of notes")
  if opened.outcome is :found(_) { expect from_code(to_code(opened)) == opened }
}

// Starts aren't saved, so a change to how verses are timed would alter the songs that people have.
test "a song that was saved by an earlier version opens with the same notes at the same times" {
  text = `{"title":"Up","verse":"The *sun is *up a-*gain","dials":{"singers":2,"gap":1,`
    + `"low":60,"high":74,"allowed":["third","fifth"],"key":{"home":"c","scale":"major"},`
    + `"meter":"walking","leaps":1,"bounce":1,"tempo":112},"notes":[[62,6,"grown"],[60,18,"locked"],`
    + `[65,6,"locked"],[67,12,"grown"],[69,12,"grown"],[64,42,"grown"]]}`
  opened = from_code(codec.base64_url(text)) else panic("it's well formed")
  expect opened.outcome is :found(_) and opened.title == "Up" and opened.tune().lock_count() == 2
  expect opened.names == song.no_names and opened.tune().dials.voices.all(own => own is none)
  expect opened.tune().notes.map(note => (note.pitch, note.start))
    == [(62, -6), (60, 0), (65, 18), (67, 24), (69, 36), (64, 48)]
}

test "a round that has any dash or hyphen inside a syllable comes back note for note" (
  shapes: [Shape; 7],
  joins: [(u8, u8); 3],
) {
  joined = ["sky—the", "a–b…c", "—the", "lan\u{2010}tern", "a\u{2011}", "a\u{ad}gain"]
  var words = verse_of(shapes)
  for (at, pick) in joins { words.syllables[at % 8].text = joined[pick % 6] }
  tune = edits.compose(words, Dials {}, 1).tune()
  kept = Song("", edits.set_locked(tune, [Int(joins[0].0 % 8)], true, 0))
  expect from_code(to_code(kept)) == kept
}
