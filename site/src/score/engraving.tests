// Tests where the staff, the words and the numbers stand, mostly as Chromium really draws them.
import math { tau }
import random { Rng }
import test_tabs { BrowserTab, css, open_tab }
import ../page_helpers { FakeSpeakers, click_at, head_of, nth, open_with_verse, score_file, spot }
import ../singing/speakers { Speakers }
import ../song

with test_tabs, Speakers = FakeSpeakers {}

test "the staff's lines are C, E, G, B and D, as on a treble staff" {
  tab = open_tab("/")
  radii =
    List.filled_by(5, i => tab.attribute(css(nth(".staff-line", i)), "r")?.to_float() else 0.0)
  expect radii == [0.0, 2.0, 4.0, 6.0, 8.0].map(step => 217.0 + 13.25 * step)
}

test "each syllable stands over its note, and each ribbon runs up to the next note" {
  tab = open_tab("/")
  for i in 0..27 {
    (head, next) = (head_of(tab, i), head_of(tab, i + 1))
    rotation = tab.attribute(css(nth(".lyric", i)), "transform") else ""
    degrees =
      rotation.replace("rotate(", "").replace(")", "").to_float() else panic("it has no angle")
    expect (degrees - 360.0 * head.turn).abs() < 2.0

    ribbon_end = spot(tab, "{nth(".note", i)} .tail", attribute: "d", is_last: true)
    expect (ribbon_end.radius - head.radius).abs() < 0.5
      and 0.0 < next.turn - ribbon_end.turn < 0.02
  }
}

test "the singers' numbers stand where they come in" {
  tab = open_tab("/")
  tab.click("4 singers")
  tab.click("3 bars apart")
  expect tab.texts(css(".legend"))[0] == "4 singers, 3 bars apart"
  expect List.filled_by(4, i => (spot(tab, nth(".entry", i)).turn * 8.0).round())
    == [0.0, 3.0, 6.0, 1.0]
}

test "with an upbeat, the numbers stand where the first word begins" {
  tab = open_tab("/")
  tab.click("Examples")
  tab.click("Moon Song")

  // There are 36 beats in the circle, and the first word comes one before the bar line.
  expect [0, 1, 2].map(i => (spot(tab, nth(".entry", i)).turn * 36.0).round()) == [35.0, 11.0, 23.0]
}

const blind_mice = """
  *Three *blind *mice,
  *Three *blind *mice,
  *See *how they *run,
  *See *how they *run!
  They *all ran af-ter the *far-mer's wife,
  Who *cut off their tails with a *carv-ing knife,
  Did you *ev-er see such a *sight in your life
  As *three *blind *mice?
  """

const sleeping = """
  *Are you *sleep-ing, *are you *sleep-ing,
  *Broth-er *John, *Broth-er *John?
  *Morn-ing bells are *ring-ing, *morn-ing bells are *ring-ing,
  *Ding, dang, *dong. *Ding, dang, *dong.
  """

fn open_still(words: Str) -> BrowserTab {
  tab = open_with_verse(words)
  tab.set_reduced_motion(true)
  tab
}

// The middle of something that's drawn, and its upright box, in the score's units.
data Mark { x: F64, y: F64, width: F64, height: F64 }

fn marks(tab: BrowserTab, selector: Str) -> List<Mark> {
  paper = tab.bounding_box(css("#engraving .paper"))
  scale = 2.0 * number_in(tab, ".paper", "r") / paper.width
  tab.bounding_boxes(css("#engraving {selector}")).map(box => Mark {
    x: scale * (box.x + box.width / 2.0 - paper.x - paper.width / 2.0),
    y: scale * (box.y + box.height / 2.0 - paper.y - paper.height / 2.0),
    width: scale * box.width,
    height: scale * box.height,
  })
}

// The position of the one that's nearest, round the circle.
fn nearest(others: [Mark], to: Mark) -> Int {
  turns = others.map(other => (other.x.atan2(other.y) - to.x.atan2(to.y)).abs() / tau)
  List.filled_by(others.size, i => i).min_by(i => min(turns[i], 1.0 - turns[i]))
    else panic("there are none")
}

fn expect_words_at_their_notes(tab: BrowserTab) {
  heads = marks(tab, ":is(.head circle, .seed)")
  expect marks(tab, ".lyric").map(word => nearest(heads, word))
    == List.filled_by(heads.size, i => i)
}

// The position of the syllable that each singer's number is at.
fn numbered(tab: BrowserTab) -> List<Int> {
  words = marks(tab, ".lyric")
  marks(tab, ".entry circle").map(number => nearest(words, number))
}

fn expect_taps_pick_their_notes(tab: BrowserTab) {
  for i, word in marks(tab, ".lyric") {
    click_at(tab, word.x, word.y)
    expect tab.attribute(css(".handle.picked"), "id") == "note-{i}"
  }
}

test "Three Blind Mice has each word at its own note, in every time and after Regrow" {
  set_time_limit(3m)
  tab = open_still(blind_mice)
  expect tab.count(css(".lyric")) == 48 and tab.count(css(".alert")) == 0
  expect numbered(tab) == [0, 3, 6]
  expect_readable(tab)
  expect_taps_pick_their_notes(tab)
  for control in ["Regrow", "3/4", "Regrow", "6/8", "Regrow"] {
    tab.click(control)
    expect_readable(tab)
  }
}

test "Are You Sleeping has the 3 at Morn-, on the screen, on paper and in the file" {
  set_time_limit(2m)
  tab = open_still(sleeping)
  picture = score_file(tab)
  for is_printing in [false, true] {
    tab.set_printing(is_printing)
    expect_readable(tab)
    expect numbered(tab).map(i => tab.texts(css(".lyric"))[i]) == ["Are", "Broth-", "Morn-"]
  }

  for drawn in [nth(".lyric", 14), ".entry.singer-2"] {
    place = tab.attribute(css("#engraving {drawn}"), "transform") else panic("it has a place")
    expect picture.contains("transform=\"{place}\"")
  }
}

test "a late singer's number is at the word where they come in, even if it shares that word" {
  set_time_limit(2m)
  tab = open_still(song.opening.words)
  for control in ["4 singers", "3 bars apart"] { tab.click(control) }
  expect numbered(tab).map(i => tab.texts(css(".lyric"))[i]) == ["Light", "on", "Ev-", "close"]
  tab.click("4 bars apart")
  expect numbered(tab) == [0, 14, 0, 14]
}

fn number_in(tab: BrowserTab, selector: Str, attribute: Str) -> F64 {
  tab.attribute(css("#engraving {selector}"), attribute)?.to_float()
    else panic("{selector} has no {attribute}")
}

fn word_size(tab: BrowserTab) -> F64 { number_in(tab, "g:has(> .lyric)", "font-size") }

// A word's own box, which is turned by `slant` radians.
data Slab { x: F64, y: F64, slant: F64, length: F64, height: F64 }

fn slabs(tab: BrowserTab) -> List<Slab> {
  (words, height) = (marks(tab, ".lyric"), 1.1 * word_size(tab))
  List.filled_by(words.size, i => {
    moves = tab.attribute(css("#engraving {nth(".lyric", i)}"), "transform") else ""
    degrees = moves.split_text("rotate(").list().filter_map(it => it.cut(')').0.to_float()).sum()
    (word, slant) = (words[i], degrees * tau / 360.0)
    length = (word.width + word.height) / (slant.cos().abs() + slant.sin().abs()) - height
    Slab { x: word.x, y: word.y, slant, length, height }
  })
}

// How far it reaches from its middle, in this direction.
fn Slab.reach(self, way: F64) -> F64 {
  (@length * (way - @slant).cos().abs() + @height * (way - @slant).sin().abs()) / 2.0
}

// Two boxes are apart just if some side of one has all of the other beyond it.
fn are_apart(a: Slab, b: Slab) -> Bool {
  [a.slant, a.slant + tau / 4.0, b.slant, b.slant + tau / 4.0].any(
    way => ((a.x - b.x) * way.cos() + (a.y - b.y) * way.sin()).abs() > a.reach(way) + b.reach(way)
  )
}

fn expect_readable(tab: BrowserTab) {
  expect_words_at_their_notes(tab)
  (words, rim) = (slabs(tab), number_in(tab, ".paper", "r"))
  for i, word in words {
    expect words[..i].all(other => are_apart(word, other))
    outward = word.y.atan2(word.x)
    expect word.x.hypot(word.y) + word.reach(outward) < rim
  }

  expect numbered(tab)[0] == 0
  expect word_size(tab) >= 1.15 * number_in(tab, "{nth(".note", 0)} circle", "r") - 0.05
}

const plain_words: List<Text> = ["a", "I", "the", "mum-my", "Wow!", "through", "strengths,", "café"]

const wide_words: List<Text> = [
  "WWWWWWWWWWWWWW", "mmmmmmmmmmmmmm", "ЩЖЮШ", "щюжм", "a🎵🎵🎵", "H@%&", "2027", "OHOHOH", "o",
]

// Its lines are long or short, and slow or quick.
fn any_verse(words: [Text], edit rng: Rng) -> Text {
  var typed = ""
  for _ in 0..1 + rng.below(8) {
    pace = 1 + rng.below(4)
    for i in 0..1 + rng.below(8) {
      typed.add("{if i % pace == pace / 3 { "*" } else { "" }}{words[rng.below(words.size)]} ")
    }

    typed.add("\n")
  }

  typed
}

test "any verse has each word at its own note, clear of the others, and as large as the letters" {
  set_time_limit(3m)
  var rng = random.new(each(0..12))
  tab = open_still(any_verse(if rng.below(3) == 0 { wide_words } else { plain_words }, edit rng))
  tab.click(["4/4", "3/4", "6/8"][rng.below(3)])
  tab.type("Bounce", "{rng.below(5)}")
  expect tab.count(css(".alert")) == 0
  expect_readable(tab)
  expect_taps_pick_their_notes(tab)
}

test "so do the longest verses, however slow, quick or wide their syllables are" {
  set_time_limit(3m)
  wide = "W".repeat(14)
  tab = open_still(
    each(
      "*la\n".repeat(80),
      "*{wide} {wide} {wide} {wide} ".repeat(20),
      "*la\n".repeat(72) + "*a b c d *{wide} {wide} {wide} {wide}\n",
    )
  )

  tab.type("Bounce", "4")
  expect tab.count(css(".lyric")) == 80
  expect_readable(tab)
}
