import test_tabs { BrowserTab, css, open_tab }
import ../music/dials { Dials }
import ../music/draft { Standing }
import ../music/pitch { Pitch }
import ../page_helpers { letters, open_with_dad }
import ../song
import ./saved { Saved }

with test_tabs

test "a printout has the score and the poem, and no controls" {
  tab = open_tab("/")
  expect tab.is_visible("Regrow")
  tab.set_printing(true)
  expect tab.texts(css(".poem"))[0]
    .starts_with("Light the lantern, close the door, Leave your boots upon")
  expect letters(tab).size == 28 and not tab.is_visible("Regrow")
}

// The cue's sentence on paper, and then what each singer holds.
fn how_to_end(tab: BrowserTab) -> List<Text> {
  tab.set_printing(true)
  lines = tab.texts(css(".cue, .chord li")).map(line => "{line.cut_text(" Then all hold").0}")
  tab.set_printing(false)
  lines
}

test "the printout gives the cue and the chord, and the screen doesn't" {
  set_time_limit(2m)
  tab = open_tab("/")
  expect not tab.is_visible(css(".cue"))
  expect how_to_end(tab) == [
    "To end together, listen for singer 3 to reach the last syllable, “long!”, for the second time.",
    "Singer 1: “floor.” on A4",
    "Singer 2: “door,” on F♯4",
    "Singer 3: “long!” on D4",
  ]

  tab.click("4 singers")
  expect how_to_end(tab) == [
    "To end together, listen for singer 4 to reach the last syllable, “long!”, for the second time.",
    "Singer 1: “song,” on A4",
    "Singer 2: “floor.” on A4",
    "Singer 3: “door,” on F♯4",
    "Singer 4: “long!” on D4",
  ]

  tab.set_printing(true)
  expect tab.is_visible(css(".cue"))
  expect tab.has_text(css(".cue"), "hold the note that you're on for two bars, and stop at once.")
}

test "it names Dad, gives the pitch that he really sings, and follows a move of the tune" {
  set_time_limit(2m)
  tab = open_with_dad()
  expect how_to_end(tab) == [
    "To end together, listen for Dad to reach the last syllable, “long!”, for the second time.",
    "Singer 1: “floor.” on A4",
    "Singer 2: “door,” on F♯4",
    "Dad: “long!” on D3",
  ]

  tab.click("Tune down")
  expect how_to_end(tab)[1..]
    == ["Singer 1: “floor.” on A♭4", "Singer 2: “door,” on F4", "Dad: “long!” on D♭3"]
}

test "the cue says which of two like syllables is meant" {
  set_time_limit(2m)
  tab = open_tab("/")
  for control in ["Examples", "Moon Song"] { tab.click(control) }
  expect how_to_end(tab) == [
    "To end together, listen for singer 3 to reach the last syllable, “sleep.”, for the second time.",
    "Singer 1: “still,” on A4",
    "Singer 2: “hill,” on F4",
    "Singer 3: “sleep.” on D5",
  ]
}

test "an ending that's put off by a clash has its own cue" {
  set_time_limit(2m)

  // The D on "five" is off the beat, and meets the leader's E on "one".
  notes: List<(Pitch, Int)> = [(64, 24), (67, 24), (60, 24), (67, 16), (62, 8)]
  kept = Saved {
    title: "Five",
    verse: "*one *two *three *four five",
    dials: Dials { singers: 2, gap: 1, meter: :waltzing, key: pitch.c_major },
    notes: notes.map(((written, length)) => (written, length, Standing.locked)),
  }

  tab = open_tab("/#round={saved.to_code(kept.song() else panic("it should open"))}")
  expect how_to_end(tab) == [
    "To end together, listen for singer 2 to go round twice and on to the next strong beat, “one”.",
    "Singer 1: “two” on G4",
    "Singer 2: “one” on E4",
  ]
}

test "a song that isn't finished has no directions for ending" {
  set_time_limit(2m)
  tab = open_tab("/")
  tab.click("Lock bar 7")
  expect how_to_end(tab).size == 4
  tab.type("Highest note", "70")
  expect how_to_end(tab).is_empty()
}

test "four lines for four singers with long names still fit one sheet" {
  set_time_limit(2m)
  long = "W".repeat(12)
  tab = open_tab(
    "/#round={saved.to_code(song.examples[1].song().with_names([long, long, long, long]))}"
  )

  tab.click(each("2 bars apart", "3 bars apart"))

  // This is a Letter sheet, which is shorter than A4, less a margin of a centimeter.
  tab.resize(740, 980)
  tab.set_printing(true)
  box = tab.bounding_box(css(".chord"))
  expect tab.count(css(".chord li")) == 4 and box.y + box.height <= 980.0
}
