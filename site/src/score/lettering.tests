import math { tau }
import random
import ../helpers { Shape, opening_tune, seeds, verse_of }
import ../music/dials { Amount, Dials, Gap, Meter, Singers }
import ../music/rhythm
import ../music/verse

fn degrees_apart(one: F64, other: F64) -> F64 {
  ((one - other) * tau / 360.0).cos().acos() * 360.0 / tau
}

fn expect_well_placed(tune: Draft) {
  (places, labels) = (Layout(tune), Lettering(tune))
  expect labels.font_size >= places.letter_size()
  heads = tune.notes.map(note => places.head_angle(note))
  for i, word in labels.words {
    own = degrees_apart(word.angle, heads[i])
    expect heads.count(head => degrees_apart(word.angle, head) <= 1.9 * own + 0.001) == 1
  }

  patches = labels.words + labels.numbers
  for i, one in patches {
    expect layout.staff_outer < one.inner < one.outer < labels.rim
    expect patches[..i].all(
      other => min(one.outer, other.outer) <= max(one.inner, other.inner)
        or degrees_apart(one.angle, other.angle) > one.spread + other.spread - 0.001
    )
  }

  // Words that run along the circle are all in one line.
  expect labels.points_outward or labels.words.all(word => word.inner == word_ring)
}

test "long syllables on quick notes don't overlap, even across the top of the circle" {
  expect_well_placed(
    seeds("through strengths *a *a *a *stretched scrounged\n".repeat(each(1, 4, 11)), Dials {})
  )
}

test "two words that lean just far enough apart stay in one line" {
  expect_well_placed(seeds("oooooooooooooo *ooooo\n*o", Dials {}))
}

type Letters = Int where 1 <= it <= verse.longest_syllable

test "every word is nearest to its own note, and nothing overlaps or leaves the paper" (
  shapes: [Shape],
  sizes: [Letters; 5],
  setting: (Meter, Amount, Singers, Gap),
  seed: u8,
) {
  var words = verse_of(shapes), rng = random.new(seed)
  for i in 0..words.syllables.size { words.syllables[i].text = "o".repeat(sizes[i % 5]) }
  (meter, bounce, singers, gap) = setting
  notes = List.filled(words.syllables.size, draft.new_note)
  expect_well_placed(rhythm.lay_out(words, Dials { meter, bounce, singers, gap }, notes, edit rng))
}

test "in any rhythm, the opening song's words run along the circle, on paper of the usual size" (
  seed: u8,
) {
  tune = opening_tune()
  var rng = random.new(seed)
  notes = List.filled(tune.notes.size, draft.new_note)
  labels = Lettering(rhythm.lay_out(tune.verse, Dials { bounce: 2 }, notes, edit rng))
  expect not labels.points_outward and labels.rim == least_rim
}
