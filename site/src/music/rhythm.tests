import ../helpers { Shape, verse_of }
import ./round { Round }

fn fresh(words: Verse, setting: Dials, seed: Int = 1) -> Draft {
  var rng = random.new(seed)
  lay_out(words, setting, List.filled(words.syllables.size, draft.new_note), edit rng)
}

fn starts(text: Str, meter: Meter = :walking, bounce: dials.Amount = 0) -> List<Int> {
  fresh(Verse.parse(text), Dials { meter, bounce }).notes.map(note => note.start)
}

test "a line of four stresses fills two bars" {
  expect starts("*Twin-kle *twin-kle *lit-tle *star") == [0, 12, 24, 36, 48, 60, 72]
  expect starts("*Twin-kle *twin-kle *lit-tle *star", bounce: 4) == [0, 18, 24, 42, 48, 66, 72]
  expect starts("*Mer-ri-ly *row a-*long", meter: :skipping) == [0, 8, 16, 24, 40, 48]
}

test "a line with no stresses marked is sung in pairs" {
  expect starts("Twin-kle twin-kle lit-tle star") == [0, 12, 24, 36, 48, 60, 72]
}

test "an upbeat comes before the first bar, and takes its time from the last" {
  tune = fresh(Verse.parse("The *sun is *up"), Dials { bounce: 0 })
  expect tune.notes.map(note => (note.start, note.length)) == [(-6, 6), (0, 12), (12, 12), (24, 18)]
  expect tune.note_at(41) == 3 and tune.note_at(42) == 0
}

test "any verse fills the circle, with its stresses on strong beats" (
  shapes: List<Shape>,
  meter: Meter,
  bounce: dials.Amount,
  seed: u8,
) {
  tune = fresh(verse_of(shapes), Dials { meter, bounce, low: draft.new_note.pitch }, seed: seed)

  // On one pitch, only the timing could stop this from being a round.
  expect Round.of(tune) is not none
  for i, syllable in tune.verse.syllables {
    if syllable.is_stressed { expect tune.notes[i].start % foot == 0 }
  }
}

test "the longest verse fits" {
  expect fresh(Verse.parse("*la\n".repeat(80)), Dials { meter: :waltzing }).bars == 160
}

test "a locked note keeps its time when the rest get a new rhythm" (
  shapes: List<Shape>,
  meter: Meter,
  pick: u8,
) {
  var tune = fresh(verse_of(shapes), Dials { meter, bounce: 0 })
  locked = pick % tune.notes.size
  tune.notes[locked].standing = :locked
  var rng = random.new(pick)
  expect lay_out(tune.verse, Dials { meter, bounce: 4 }, tune.notes, edit rng).notes[locked]
    == tune.notes[locked]
}
