import test_tabs { BrowserTab, css, open_tab }
import ../page_helpers {
  FakeSpeakers, click_at, head_of, letters, locked_letters, nth, opening_letters, red_bars, report,
  spot,
}
import ../singing/speakers { Speakers }

with test_tabs, Speakers = FakeSpeakers {}

fn value_of(tab: BrowserTab, note: Str) -> Text { tab.attribute(note, "aria-valuetext") else "" }

// Takes a note to the bottom of the range, which is C♯4, and then up the scale.
fn set_note(tab: BrowserTab, note: Str, steps_up: Int) {
  for _ in 0..8 { tab.press_in(note, "down") }
  for _ in 0..steps_up { tab.press_in(note, "up") }
}

test "a picked note says whom it meets, and at what interval" {
  set_time_limit(2m)
  tab = open_tab("/")
  set_note(tab, "Note 1, Light", 1)
  set_note(tab, "Note 8, Leave", 3)
  set_note(tab, "Note 15, Round", 5)
  set_note(tab, "Note 22, Ev", 8)
  tab.click("Note 8, Leave")
  expect tab.texts(css(".picked-note")) == ["“Leave” on F♯4"]
  expect report(tab)
    == "It makes a third with “Light” on D4, a third with “Round” on A4, a sixth with “Ev” on D5."
  expect [0, 1, 2].map(i => spot(tab, nth(".met", i)))
    == [0, 14, 21].map(note => head_of(tab, note))

  tab.press("right")
  expect tab.is_focused("Note 9, your") and report(tab).starts_with("It falls between")
}

test "two locks that clash across the wrap are both kept, and their bars turn red" {
  tab = open_tab("/")
  tab.click("2 singers")
  set_note(tab, "Note 1, Light", 1)
  set_note(tab, "Note 22, Ev", 2)
  expect report(tab)
    == "The search gave up at bars 1 and 7. Your locks are kept. "
      + "In bars 1 and 7, two locks clash: singer 1's D4 on “Light” is a second below singer 2's E4 on “Ev”. "
      + "Move or unlock one, or allow seconds."
  expect red_bars(tab) == [1.0, 7.0] and letters(tab) == ["D", "E"]
  expect tab.count(css(".blamed")) == 2

  // Each piece of the advice works.
  tab.click(each("Higher", "Unlock", "Seconds"))
  expect red_bars(tab).is_empty() and letters(tab).size == 28
  expect value_of(tab, "Note 1, Light") == "D4, locked"
}

test "a note that has no pitch yet can't be moved or locked, and Escape puts it down" {
  tab = open_tab("/")
  tab.click("Lock bar 7")
  tab.type("Highest note", "73")
  tab.click("Note 1, Light")
  expect tab.texts(css(".picked-note")) == ["“Light” has no note yet"]
  expect ["Lower", "Higher", "Lock"].all(control => tab.is_disabled(control))
  tab.press("escape")
  expect tab.count(css(".picked-note")) == 0
}

test "a note can't be moved out of the range" {
  tab = open_tab("/")
  set_note(tab, "Note 2, the", 10)
  expect value_of(tab, "Note 2, the") == "D5, locked" and tab.is_disabled("Higher")
}

test "a drag moves a note and locks it, as one step" {
  tab = open_tab("/")
  (before, head) = (letters(tab), head_of(tab, 2))
  tab.point_at(css(".wheel"), head.x, head.y)
  tab.pointer_down()
  tab.point_at(css(".wheel"), head.x + 2.0, head.y)
  expect locked_letters(tab).is_empty()
  for further in [1.2, 1.6] {
    tab.point_at(css(".wheel"), head.x * further, head.y * further)
  }

  tab.pointer_up()
  tab.point_at(css(".wheel"), head.x, head.y)
  expect value_of(tab, "Note 3, lan") == "D5, locked"

  tab.click("Undo")
  expect letters(tab) == before and tab.is_disabled("Undo")
}

test "a drag that's interrupted leaves the tune as it was" {
  tab = open_tab("/")
  (before, head) = (letters(tab), head_of(tab, 2))
  tab.finger_down(css(".wheel"), head.x, head.y)
  tab.finger_move(css(".wheel"), head.x * 1.6, head.y * 1.6)
  expect value_of(tab, "Note 3, lan") == "D5, locked"
  tab.cancel_touch()
  expect letters(tab) == before and locked_letters(tab).is_empty()
}

test "a picked note is put down when its syllable is deleted" {
  tab = open_tab("/")
  tab.click("Note 28, long!")
  expect tab.count(css(".picked-note")) == 1
  tab.type("Verse", "Oh")
  expect tab.count(css(".picked-note")) == 0
}

fn bouncy_pancakes() -> BrowserTab {
  tab = open_tab("/")
  tab.click("Examples")
  tab.click("Pancake Morning")
  tab.type("Bounce", "4")
  tab
}

test "a click on a quick note's head picks that note, and gives it the keys" {
  tab = bouncy_pancakes()
  head = head_of(tab, 1)
  click_at(tab, head.x, head.y)
  expect tab.attribute(css(".picked"), "id") == "note-1" and tab.is_focused("Note 2, me")
}

test "a click picks the head that shows under it, however crowded the score is" {
  set_time_limit(3m)
  tab = bouncy_pancakes()
  tab.type("Lowest note", each("60", "43"))
  radius = tab.attribute(css("#engraving {nth(".note", 0)} circle"), "r")?.to_float() else 0.0
  heads = List.filled_by(38, note => head_of(tab, note))
  for head in heads {
    on_top = heads.find_last_where(it => (it.x - head.x).hypot(it.y - head.y) < radius)
    click_at(tab, head.x, head.y)
    expect tab.attribute(css(".picked"), "id") == "note-{on_top else panic("a head covers itself")}"
  }
}

test "tapping a note's head between two turns of a dial means that it wasn't turned straight back" {
  set_time_limit(2m)
  tab = open_tab("/")
  tab.set_reduced_motion(true)
  tab.type("Highest note", "66")
  (narrow, head) = (letters(tab), head_of(tab, 2))
  expect narrow.join(" ") != opening_letters
  click_at(tab, head.x, head.y)
  tab.type("Highest note", "74")
  expect tab.value("Highest note") == "74" and letters(tab) == narrow
}
