import test_tabs { open_tab }
import ./page_helpers { FakeSpeakers, letters }
import ./singing/speakers { Speakers }

with test_tabs, Speakers = FakeSpeakers {}

test "keys regrow, undo and sing, but not while someone is typing" {
  tab = open_tab("/")
  before = letters(tab)
  tab.press("r")
  expect letters(tab) != before
  tab.press("ctrl+z")
  tab.press("s")
  tab.type("Title", "rs")
  expect letters(tab) == before and tab.is_visible("Stop")
}
