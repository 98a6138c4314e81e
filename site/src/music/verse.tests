fn lyrics(text: Str) -> List<Text> { Verse.parse(text).syllables.map(it => it.lyric()) }

test "hyphens split words, and stars mark stresses" {
  verse = Verse.parse("*Light the *lan-tern\na-*gain")
  expect verse.syllables.map(it => it.lyric()) == ["Light", "the", "lan-", "tern", "a-", "gain"]
  expect verse.syllables.map(it => it.is_stressed) == [true, false, true, false, false, true]
  expect verse.lines() == [[0, 1, 2, 3], [4, 5]]
}

test "stray spaces, hyphens, stars and punctuation get no notes" {
  expect lyrics("\r\n  oh--ho- \u{a0} * là !\r\n\n - \n") == ["oh-", "ho", "là!"]
  expect lyrics("さ-く-ら & 2") == ["さ-", "く-", "ら", "&", "2"]
}

test "a dash or an ellipsis ends a word, and other punctuation doesn't" {
  expect lyrics("*wait…the *moon") == ["wait…", "the", "moon"]
  expect lyrics("*sky–the *moon") == ["sky–", "the", "moon"]
  expect lyrics("*sky — the *moon") == ["sky—", "the", "moon"]
  expect lyrics("*day/*night") == ["day/night"]
}

test "a dash at either end of a line stays with its syllable, and so does its star" {
  expect Verse.parse("oh\n*…and high—*").typed() == "oh\n*…and *high—"
}

test "every kind of hyphen splits a word" {
  text = "*Un-der-*stand-ing *comes".replace("-", each("-", "\u{2010}", "\u{2011}", "\u{ad}"))
  expect lyrics(text) == ["Un-", "der-", "stand-", "ing", "comes"]
}

// What can stand between two syllables, and what the score prints after the first.
table Divider       | typed: Str | printed: Str {
  space             | " "        | ""
  hyphen            | "-"        | "-"
  true_hyphen       | "\u{2010}" | "-"
  unbreaking_hyphen | "\u{2011}" | "-"
  soft_hyphen       | "\u{ad}"   | "-"
  en_dash           | "–"        | "–"
  em_dash           | "—"        | "—"
  ellipsis          | "…"        | "…"
  spaced_dash       | " — "      | "—"
  late_dash         | " —"       | "—"
  two_dashes        | "——"       | "——"
  comma_and_dash    | ",–"       | ",–"
  dash_and_hyphen   | "—-"       | "—"
  hyphen_and_dash   | "-…"       | "…"
}

test "whatever divides them, each syllable is read once, with its own stress" (
  written: [(Bool, Divider); 6],
) {
  text = written
    .map(((is_stressed, divider)) => "{if is_stressed { "*" } else { "" }}là{divider.typed}")
    .join("")
  verse = Verse.parse("{text}end")
  expect verse.syllables.map(it => it.lyric()) == written.map(it => "là{it.1.printed}") + ["end"]
  expect verse.stresses() == [written.map(it => it.0) + [false]]
}

test "a verse that can't be set says why" {
  expect Verse.parse(" - * …\n") fails :empty
  expect Verse.parse("la ".repeat(80)).syllables.size == 80
  expect Verse.parse("la ".repeat(81)) fails :too_many(81)
  expect Verse.parse("supercalifragilistic") fails :unsplit("supercalifragi")
}

test "a verse reads back from how it's typed" (keys: List<u8>) {
  pieces = ["la", "é", "*", "-", " ", "\n", ",", "—", "…", "\u{ad}"]
  verse = Verse.parse(keys.map(key => "{pieces[key % 10]}").join("")) catch _ { return }
  expect Verse.parse(verse.typed()) == verse and Verse.parse_plain(verse.typed()) == verse
}

test "so does one with odd spaces, accents and symbols" (keys: List<u8>, pasted: Text) {
  pieces = [
    "la",
    "*",
    "-",
    " ",
    "\n",
    "\r",
    "\t",
    "\u{a0}",
    "\u{85}",
    "\u{2028}",
    "\u{301}",
    "\u{200b}",
    "\u{feff}",
    "🎵",
    "&",
    "–",
    pasted,
  ]
  verse = Verse.parse(keys.map(key => "{pieces[key % 17]}").join("")) catch _ { return }
  expect Verse.parse(verse.typed()) == verse and Verse.parse_plain(verse.typed()) == verse
}

test "flipping a stress changes only that syllable" {
  verse = Verse.parse("*one two-*three")
  expect verse.with_stress_flipped(1).typed() == "*one *two-*three"
  expect verse.with_stress_flipped(0).typed() == "one two-*three"
}
