fn followed(before: Str, after: Str, after_caret: Int = 0) -> List<Int?> {
  origins(Verse.parse(before), Verse.parse(after), after_caret)
}

test "syllables are followed through an edit" {
  expect followed("a b c", "new a b c") == [none, 0, 1, 2]
  expect followed("a b c", "a c") == [0, 2]
  expect followed("a teh c", "a the c") == [0, 1, 2]
  expect followed("la fa fa fa", "fa fa fa fa") == [0, 1, 2, 3]
  expect followed("a b c d e", "x y b c e z") == [0, none, 1, 2, 4, none]
}

test "a whole line comes or goes without taking the next one's first words" {
  expect followed("The moon\nThe owls", "The owls") == [2, 3]
  expect followed("Oh\nThe owls", "Oh\nThe moon\nThe owls") == [0, none, none, 1, 2]
}

test "words that are repeated at the end leave the first ones in place" {
  expect followed("la la", "la la la") == [0, 1, none]
  expect followed("a b", "a b\na b") == [0, 1, none, none]
}

test "the caret tells which of two like lines came or went" {
  expect followed("a b\na b", "a b", after_caret: 2) == [2, 3]
  expect followed("a b", "a b\na b", after_caret: 2) == [none, none, 0, 1]
}

test "no two syllables come from the same one, or change places" (
  before: [u8; 7],
  after: [u8; 7],
  sizes: (u8, u8),
  after_caret: u8,
) {
  sounds: List<Text> = ["fa ", "la ", "lo ", "la\n"]
  found = followed(
    before[..1 + sizes.0 % 7].map(pick => sounds[pick % 4]).join(""),
    after[..1 + sizes.1 % 7].map(pick => sounds[pick % 4]).join(""),
    after_caret: after_caret % 8,
  ).filter_map(origin => origin)
  expect found.all(origin => 0 <= origin <= sizes.0 % 7)
  for i in 1..found.size { expect found[i - 1] < found[i] }
}

test "respelling one syllable moves no other, however often the words repeat" (
  picks: [u8; 8],
  at: u8,
  spelling: u8,
) {
  sounds: List<Text> = ["fa", "la", "lo"]
  before = picks.map(pick => sounds[pick % 2])
  var after = copy before
  after[at % 8] = sounds[spelling % 3]
  expect followed(before.join(" "), after.join(" ")) == [0, 1, 2, 3, 4, 5, 6, 7]
}
