import test_tabs { css, open_blank_tab, open_tab }
import ./page_helpers { letters, locked_letters, red_bars }

with test_tabs

test "the song and its locks are still there after a reload" {
  tab = open_tab("/")
  tab.type("Title", "Ours")
  tab.click("Regrow")
  tab.click("Lock bar 2")
  before = letters(tab)
  tab.reload()
  expect tab.value("Title") == "Ours" and letters(tab) == before
  expect locked_letters(tab) == before[4..7]
}

test "a search that gave up is still explained after a reload" {
  tab = open_tab("/")
  tab.click("Lock bar 7")
  tab.type("Highest note", "73")
  tab.reload()
  expect red_bars(tab) == [7.0] and locked_letters(tab).size == 4
}

test "the page opens on its example if what's saved can't be read" {
  tab = open_blank_tab()
  tab.store(:local, "song", each("oops", `{"title":"","verse":"","dials":{},"notes":[]}`))
  tab.visit("/")
  expect tab.value("Title") == "Light the Lantern" and letters(tab).size == 28
}

test "a verse with a word that's too long is still there after a reload" {
  tab = open_tab("/")
  tab.type("Verse", "Congratulations, *dear *Gran")
  tab.reload()
  expect tab.value("Verse") == "Congratulations, *dear *Gran"
}

test "whatever words are in the field, they outlast the other controls, Undo and a reload" {
  set_time_limit(2m)
  (text, alerts): (Text, Int) =
    each(("*Oh my", 0), ("Congratulations all", 1), ("la ".repeat(81), 1))
  tab = open_tab("/")
  tab.press_in("Verse", "ctrl+a")
  tab.paste("Verse", text)
  tab.click("Undo")
  expect tab.value("Verse").starts_with("*Light") and tab.count(css(".alert")) == 0

  for control in ["Redo", "Regrow", "3/4", "Lock bar 1", "Unlock all"] { tab.click(control) }
  tab.type("Title", "A")
  tab.reload()
  expect tab.value("Verse") == text and tab.count(css(".alert")) == alerts
}

test "a field that was emptied has the score's verse again after a reload" {
  tab = open_tab("/")
  tab.type("Verse", "*")
  tab.reload()
  expect tab.value("Verse").starts_with("*Light")
}

test "each tab still has its own song after a reload" {
  (one, other) = (open_tab("/"), open_tab("/"))
  one.type("Title", "A")
  other.type("Title", "B")
  one.reload()
  other.reload()
  expect [one, other, open_tab("/")].map(tab => tab.value("Title")) == ["A", "B", "B"]
}
