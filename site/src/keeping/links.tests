import test_tabs { css, open_tab }
import ../page_helpers { letters, send_link }

with test_tabs

test "a link opens the same round for a friend, who can then make it their own" {
  tab = open_tab("/")
  tab.click("6/8")
  friend = send_link(tab)
  expect letters(friend) == letters(tab)
  friend.reload()
  expect letters(friend) == letters(tab)
  expect friend.texts(css(".legend")) == tab.texts(css(".legend"))
  friend.type("Title", "Mine")
  friend.reload()
  expect friend.value("Title") == "Mine"
}

test "a link that was cut short says so" {
  tab = open_tab("/#round=eyJ0aXRsZSI6")
  expect tab.is_visible("That link is damaged, so its round can't be opened.")
  expect letters(tab).size == 28
}
