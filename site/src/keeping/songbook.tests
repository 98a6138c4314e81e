import test_tabs { BrowserTab, css, open_tab }
import ../page_helpers { letters }

with test_tabs

fn keep(tab: BrowserTab) {
  tab.click("Keep")
  tab.click("Add to the songbook")
}

fn titles(tab: BrowserTab) -> List<Text> { tab.texts(css(".cover-title")) }

test "a kept round opens as it was, and keeping it twice adds it once" {
  tab = open_tab("/")
  kept = letters(tab)
  keep(tab)
  keep(tab)
  tab.click("Regrow")
  tab.reload()
  expect titles(tab) == ["Light the Lantern"] and letters(tab) != kept
  tab.click("Open Light the Lantern")
  expect letters(tab) == kept
}

test "two tabs add to the same songbook" {
  (one, other) = (open_tab("/"), open_tab("/"))
  one.type("Title", "A")
  other.type("Title", "")
  keep(one)
  keep(other)
  expect titles(one) == ["Untitled", "A"] and one.value("Title") == "A"
}

test "a removed round can be put back" {
  tab = open_tab("/")
  keep(tab)
  tab.click("Remove Light the Lantern")
  expect titles(tab).is_empty()
  tab.click("Put it back")
  expect titles(tab) == ["Light the Lantern"]
}

test "the page doesn't say that a round is kept when there's no room for it" {
  tab = open_tab("/")
  is_full = each(false, true)
  tab.set_storage_full(is_full)
  keep(tab)
  expect tab.is_visible("It's in your songbook.") == not is_full
}

test "opening a friend's link puts your own round in the songbook" {
  tab = open_tab("/")
  tab.type("Title", "Mine")
  opened = open_tab("/#round={saved.to_code(song.examples[1].song())}")
  expect opened.value("Title") == "Pancake Morning" and titles(opened) == ["Mine"]
}

test "looking at an example doesn't cost you your own round" {
  tab = open_tab("/")
  tab.type("Title", "Mine")
  tab.click("Examples")
  tab.click("Moon Song")
  tab.reload()
  expect titles(tab) == ["Mine"]
}
