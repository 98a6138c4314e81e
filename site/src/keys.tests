import test_tabs { BrowserTab, open_tab }
import ./page_helpers { FakeSpeakers, letters, locked_letters }
import ./singing/speakers { Speakers }

with test_tabs, Speakers = FakeSpeakers {}

test "keys regrow, undo and sing, but not while someone is typing" {
  tab = open_tab("/")
  before = letters(tab)
  tab.press("r")
  expect letters(tab) != before
  tab.press("ctrl+z")
  tab.press("s")
  tab.type("Title", "rs")
  expect letters(tab) == before and tab.is_visible("Stop")
}

fn hold(tab: BrowserTab, key: Str, repeats: Int) {
  tab.key_down(key)
  for _ in 0..repeats { tab.key_repeat(key) }
  tab.key_up(key)
}

test "holding R regrows once" {
  set_time_limit(2m)
  tab = open_tab("/")
  before = letters(tab)
  hold(tab, "r", 300)
  expect letters(tab) != before
  tab.click("Undo")
  expect letters(tab) == before and tab.is_disabled("Undo")
}

test "holding S starts the choir, which goes on singing" {
  tab = open_tab("/")
  hold(tab, "s", 3)
  expect tab.is_visible("Stop")
}

test "every key that regrows, sings or locks acts once for each press" {
  set_time_limit(2m)
  (control, key) = each(
    ("Regrow", "r"),
    ("Regrow", "enter"),
    ("Sing", "s"),
    ("Sing", "enter"),
    ("Lock bar 2", "enter"),
    ("Lock bar 2", "space"),
    ("Note 1, Light", "enter"),
    ("Note 1, Light", "space"),
    ("Lock", "enter"),
  )
  tab = open_tab("/")
  tab.press_in("Note 1, Light", "right")
  tab.press("left")
  tab.focus(control)
  for _ in 0..2 {
    before = showing(tab)
    tab.key_down(key)
    pressed = showing(tab)
    tab.key_repeat(key)
    tab.key_up(key)
    expect pressed != before and showing(tab) == pressed
  }
}

fn showing(tab: BrowserTab) -> (List<Text>, List<Text>, Bool) {
  (letters(tab), locked_letters(tab), tab.is_visible("Stop"))
}

test "the keys for Undo, Redo and moving a note repeat" {
  tab = open_tab("/")
  for _ in 0..3 { tab.press("r") }
  tab.key_down("ctrl")
  hold(tab, "z", 2)
  expect tab.is_disabled("Undo")
  tab.key_down("shift")
  hold(tab, "z", 2)
  expect tab.is_disabled("Redo")
  tab.key_up("shift")
  hold(tab, "z", 2)
  tab.key_up("ctrl")

  tab.focus("Note 1, Light")
  hold(tab, "up", 2)
  expect locked_letters(tab) == ["B"]
}
