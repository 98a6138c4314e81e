import test_tabs { BrowserTab, open_tab }
import ./page_helpers { FakeSpeakers, letters }
import ./singing/speakers { Speakers }

with test_tabs, Speakers = FakeSpeakers {}

test "keys regrow, undo and sing, but not while someone is typing" {
  tab = open_tab("/")
  before = letters(tab)
  tab.press("r")
  expect letters(tab) != before
  tab.press("ctrl+z")
  tab.press("s")
  tab.type("Title", "rs")
  expect letters(tab) == before and tab.is_visible("Stop")
}

fn hold(tab: BrowserTab, key: Str, repeats: Int) {
  tab.key_down(key)
  for _ in 0..repeats { tab.key_repeat(key) }
  tab.key_up(key)
}

test "holding R regrows once" {
  set_time_limit(2m)
  tab = open_tab("/")
  before = letters(tab)
  hold(tab, "r", 300)
  expect letters(tab) != before
  tab.click("Undo")
  expect letters(tab) == before and tab.is_disabled("Undo")
}

test "holding S starts the choir, which goes on singing" {
  tab = open_tab("/")
  hold(tab, "s", 3)
  expect tab.is_visible("Stop")
}
