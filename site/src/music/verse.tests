fn lyrics(text: Str) -> List<Text> { Verse.parse(text).syllables.map(it => it.lyric()) }

test "hyphens split words, and stars mark stresses" {
  verse = Verse.parse("*Light the *lan-tern\na-*gain")
  expect verse.syllables.map(it => it.lyric()) == ["Light", "the", "lan-", "tern", "a-", "gain"]
  expect verse.syllables.map(it => it.is_stressed) == [true, false, true, false, false, true]
  expect verse.lines() == [[0, 1, 2, 3], [4, 5]]
}

test "stray spaces, hyphens, stars and punctuation get no notes" {
  expect lyrics("\r\n  oh--ho- \u{a0} * là !\r\n\n - \n") == ["oh-", "ho", "là!"]
  expect lyrics("さ-く-ら & 2") == ["さ-", "く-", "ら", "&", "2"]
}

test "a dash or an ellipsis ends a word, and other punctuation doesn't" {
  expect lyrics("*wait…the *moon") == ["wait…", "the", "moon"]
  expect lyrics("*sky–the *moon") == ["sky–", "the", "moon"]
  expect lyrics("*sky — the *moon") == ["sky—", "the", "moon"]
  expect lyrics("*day/*night") == ["day/night"]
}

test "a dash at either end of a line stays with its syllable, and so does its star" {
  expect Verse.parse("oh\n*…and high—*").typed() == "oh\n*…and *high—"
}

test "every kind of hyphen splits a word" {
  text = "*Un-der-*stand-ing *comes".replace("-", each("-", "\u{2010}", "\u{2011}", "\u{ad}"))
  expect lyrics(text) == ["Un-", "der-", "stand-", "ing", "comes"]
}

// What can stand between two syllables, and what the score prints after the first.
table Divider       | typed: Str | printed: Str {
  space             | " "        | ""
  hyphen            | "-"        | "-"
  true_hyphen       | "\u{2010}" | "-"
  unbreaking_hyphen | "\u{2011}" | "-"
  soft_hyphen       | "\u{ad}"   | "-"
  en_dash           | "–"        | "–"
  em_dash           | "—"        | "—"
  ellipsis          | "…"        | "…"
  spaced_dash       | " — "      | "—"
  late_dash         | " —"       | "—"
  two_dashes        | "——"       | "——"
  comma_and_dash    | ",–"       | ",–"
  dash_and_hyphen   | "—-"       | "—"
  hyphen_and_dash   | "-…"       | "…"
}

test "whatever divides them, each syllable is read once, with its own stress" (
  written: [(Bool, Divider); 6],
) {
  text = written
    .map(((is_stressed, divider)) => "{if is_stressed { "*" } else { "" }}là{divider.typed}")
    .join("")
  verse = Verse.parse("{text}end")
  expect verse.syllables.map(it => it.lyric()) == written.map(it => "là{it.1.printed}") + ["end"]
  expect verse.stresses() == [written.map(it => it.0) + [false]]
}

test "a verse that can't be set says why" {
  expect Verse.parse(" - * …\n") fails :empty
  expect Verse.parse("la ".repeat(80)).syllables.size == 80
  expect Verse.parse("la ".repeat(81)) fails :too_many(81)
  expect Verse.parse("supercalifragilistic") fails :unsplit("supercalifragi")
}

test "a verse reads back from how it's typed" (keys: List<u8>) {
  pieces = ["la", "é", "*", "-", " ", "\n", ",", "—", "…", "\u{ad}"]
  verse = Verse.parse(keys.map(key => "{pieces[key % 10]}").join("")) catch _ { return }
  expect Verse.parse(verse.typed()) == verse and Verse.parse_plain(verse.typed()) == verse
}

test "so does one with odd spaces, accents and symbols" (keys: List<u8>, pasted: Text) {
  pieces = [
    "la",
    "*",
    "-",
    " ",
    "\n",
    "\r",
    "\t",
    "\u{a0}",
    "\u{85}",
    "\u{2028}",
    "\u{301}",
    "\u{200b}",
    "\u{feff}",
    "🎵",
    "&",
    "–",
    pasted,
  ]
  verse = Verse.parse(keys.map(key => "{pieces[key % 17]}").join("")) catch _ { return }
  expect Verse.parse(verse.typed()) == verse and Verse.parse_plain(verse.typed()) == verse
}

test "flipping a stress changes only that syllable" {
  verse = Verse.parse("*one two-*three")
  expect verse.with_stress_flipped(1).typed() == "*one *two-*three"
  expect verse.with_stress_flipped(0).typed() == "one two-*three"
}

fn origins(before: Str, after: Str, after_caret: Int = 0) -> List<Int?> {
  Verse.parse(after).origins_in(Verse.parse(before), after_caret)
}

test "syllables are followed through an edit" {
  expect origins("a b c", "new a b c") == [none, 0, 1, 2]
  expect origins("a b c", "a c") == [0, 2]
  expect origins("a teh c", "a the c") == [0, 1, 2]
  expect origins("la fa fa fa", "fa fa fa fa") == [0, 1, 2, 3]
  expect origins("a b c d e", "x y b c e z") == [0, none, 1, 2, 4, none]
}

test "a whole line comes or goes without taking the next one's first words" {
  expect origins("The moon\nThe owls", "The owls") == [2, 3]
  expect origins("Oh\nThe owls", "Oh\nThe moon\nThe owls") == [0, none, none, 1, 2]
}

test "words that are repeated at the end leave the first ones in place" {
  expect origins("la la", "la la la") == [0, 1, none]
  expect origins("a b", "a b\na b") == [0, 1, none, none]
}

test "the caret tells which of two like lines came or went" {
  expect origins("a b\na b", "a b", after_caret: 2) == [2, 3]
  expect origins("a b", "a b\na b", after_caret: 2) == [none, none, 0, 1]
}

test "no two syllables come from the same one, or change places" (
  before: [u8; 7],
  after: [u8; 7],
  sizes: (u8, u8),
  after_caret: u8,
) {
  sounds: List<Text> = ["fa ", "la ", "lo ", "la\n"]
  found = origins(
    before[..1 + sizes.0 % 7].map(pick => sounds[pick % 4]).join(""),
    after[..1 + sizes.1 % 7].map(pick => sounds[pick % 4]).join(""),
    after_caret: after_caret % 8,
  ).filter_map(origin => origin)
  expect found.all(origin => 0 <= origin <= sizes.0 % 7)
  for i in 1..found.size { expect found[i - 1] < found[i] }
}

test "respelling one syllable moves no other, however often the words repeat" (
  picks: [u8; 8],
  at: u8,
  spelling: u8,
) {
  sounds: List<Text> = ["fa", "la", "lo"]
  before = picks.map(pick => sounds[pick % 2])
  var after = copy before
  after[at % 8] = sounds[spelling % 3]
  expect origins(before.join(" "), after.join(" ")) == [0, 1, 2, 3, 4, 5, 6, 7]
}

test "each joined syllable's first piece has its position, wherever a word is typed" (
  sizes: [u8; 5],
  at: u8,
  is_hyphen: Bool,
) {
  join = if is_hyphen { "\u{2011}" } else { "—" }
  var words = sizes.map(size => "la{"{join}la".repeat(size % 3)}")
  earlier = Verse.parse_plain(words.join(" "))
  var expected = List.filled_by(5, i => [some(i)] + List<Int?>.filled(sizes[i] % 3, none))
  words.insert(at % 6, "la")
  expected.insert(at % 6, [none])
  after_caret = expected[at % 6 + 1..].sum(it => it.size)
  expect Verse.parse(words.join(" ")).origins_in(earlier, after_caret)
    == expected.flat_map(it => it)
}

test "words with the shape of a joined verse, as it shows or once it's split, move nothing" {
  earlier = Verse.parse_plain("a b—c d")
  expect Verse.parse("d x y").origins_in(earlier, 0) == [0, 1, 2]
  expect Verse.parse("d x y z").origins_in(earlier, 0) == [0, 1, none, 2]
}

test "a joined verse is followed even if it's too long once it's split" {
  earlier = Verse.parse_plain("a—b—c {"la ".repeat(79)}")
  found = Verse.parse("a—b—c {"la ".repeat(76)}").origins_in(earlier, 0)
  expect found[..4] == [0, none, none, 1] and found[78] == 76
}
