import ./following

test "each joined syllable's first piece has its position, wherever a word is typed" (
  sizes: [u8; 5],
  at: u8,
  is_hyphen: Bool,
) {
  join = if is_hyphen { "\u{2011}" } else { "—" }
  var words = sizes.map(size => "la{"{join}la".repeat(size % 3)}")
  earlier = parse_saved(words.join(" "))
  var expected = List.filled_by(5, i => [some(i)] + List<Int?>.filled(sizes[i] % 3, none))
  words.insert(at % 6, "la")
  expected.insert(at % 6, [none])
  after_caret = expected[at % 6 + 1..].sum(it => it.size)
  expect following.origins(earlier, Verse.parse(words.join(" ")), after_caret)
    == expected.flat_map(it => it)
}

test "words with the shape of a joined verse, as it shows or once it's split, move nothing" {
  earlier = parse_saved("a b—c d")
  expect following.origins(earlier, Verse.parse("d x y"), 0) == [0, 1, 2]
  expect following.origins(earlier, Verse.parse("d x y z"), 0) == [0, 1, none, 2]
}

test "a joined verse is followed even if it's too long once it's split" {
  earlier = parse_saved("a—b—c {"la ".repeat(79)}")
  found = following.origins(earlier, Verse.parse("a—b—c {"la ".repeat(76)}"), 0)
  expect found[..4] == [0, none, none, 1] and found[78] == 76
}
