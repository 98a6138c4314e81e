// Measures the words and the numbers where Chromium really draws them.
import math { tau }
import test_tabs { BrowserTab, css }
import ../page_helpers { FakeSpeakers, nth, open_with_verse }
import ../singing/speakers { Speakers }

with test_tabs, Speakers = FakeSpeakers {}

const blind_mice = """
  *Three *blind *mice,
  *Three *blind *mice,
  *See *how they *run,
  *See *how they *run!
  They *all ran af-ter the *far-mer's wife,
  Who *cut off their tails with a *carv-ing knife,
  Did you *ev-er see such a *sight in your life
  As *three *blind *mice?
  """

const sleeping = """
  *Are you *sleep-ing, *are you *sleep-ing,
  *Broth-er *John, *Broth-er *John?
  *Morn-ing bells are *ring-ing, *morn-ing bells are *ring-ing,
  *Ding, dang, *dong. *Ding, dang, *dong.
  """

fn open_still(words: Str) -> BrowserTab {
  tab = open_with_verse(words)
  tab.set_reduced_motion(true)
  tab
}

// The middle of something that's drawn, and its upright box, in the score's units.
data Mark { x: F64, y: F64, width: F64, height: F64 }

fn marks(tab: BrowserTab, selector: Str) -> List<Mark> {
  paper = tab.bounding_box(css("#engraving .paper"))
  radius = tab.attribute(css("#engraving .paper"), "r")?.to_float() else panic("it has a radius")

  // The paper's box takes in half of its outline.
  scale = 2.0 * (radius + 1.0) / paper.width
  tab.bounding_boxes(css("#engraving {selector}")).map(box => Mark {
    x: scale * (box.x + box.width / 2.0 - paper.x - paper.width / 2.0),
    y: scale * (box.y + box.height / 2.0 - paper.y - paper.height / 2.0),
    width: scale * box.width,
    height: scale * box.height,
  })
}

// The position of the one that's nearest, round the circle.
fn nearest(others: [Mark], to: Mark) -> Int {
  turns = others.map(other => (other.x.atan2(other.y) - to.x.atan2(to.y)).abs() / tau)
  List.filled_by(others.size, i => i).min_by(i => min(turns[i], 1.0 - turns[i]))
    else panic("there are none")
}

fn expect_words_at_their_notes(tab: BrowserTab) {
  heads = marks(tab, ":is(.head circle, .seed)")
  expect marks(tab, ".lyric").map(word => nearest(heads, word))
    == List.filled_by(heads.size, i => i)
}

// The position of the syllable that each singer's number is at.
fn numbered(tab: BrowserTab) -> List<Int> {
  words = marks(tab, ".lyric")
  marks(tab, ".entry circle").map(number => nearest(words, number))
}

fn expect_taps_pick_their_notes(tab: BrowserTab) {
  for i, word in marks(tab, ".lyric") {
    tab.point_at(css(".wheel"), word.x, word.y)
    tab.pointer_down()
    tab.pointer_up()
    expect tab.attribute(css(".handle.picked"), "id") == "note-{i}"
  }
}

test "Three Blind Mice has each word at its own note, in every time and after Regrow" {
  set_time_limit(3m)
  tab = open_still(blind_mice)
  expect tab.count(css(".lyric")) == 48 and tab.count(css(".alert")) == 0
  expect numbered(tab) == [0, 3, 6]
  expect_words_at_their_notes(tab)
  expect_taps_pick_their_notes(tab)
  for control in ["Regrow", "3/4", "Regrow", "6/8", "Regrow"] {
    tab.click(control)
    expect_words_at_their_notes(tab)
  }
}

test "Are You Sleeping has the 3 at Morn-, on the screen, on paper and in the file" {
  set_time_limit(2m)
  tab = open_still(sleeping)
  for control in ["Keep", "Download the score"] { tab.click(control) }
  for is_printing in [false, true] {
    tab.set_printing(is_printing)
    expect_words_at_their_notes(tab)
    expect numbered(tab).map(i => tab.texts(css(".lyric"))[i]) == ["Are", "Broth-", "Morn-"]
  }

  for drawn in [nth(".lyric", 14), ".entry.singer-2"] {
    place = tab.attribute(css("#engraving {drawn}"), "transform") else panic("it has a place")
    expect tab.downloads()[0].text().contains("transform=\"{place}\"")
  }
}
