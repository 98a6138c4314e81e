import test_tabs { css, open_tab }
import ../page_helpers { key_and_start, letters, send_link }

with test_tabs

test "a link opens the same round for a friend, who can then make it their own" {
  tab = open_tab("/")
  tab.click("6/8")
  friend = send_link(tab)
  expect letters(friend) == letters(tab)
  friend.reload()
  expect letters(friend) == letters(tab)
  expect friend.texts(css(".legend")) == tab.texts(css(".legend"))
  friend.type("Title", "Mine")
  friend.reload()
  expect friend.value("Title") == "Mine"
}

test "a second link is announced too, and has the song as it is by then" {
  tab = open_tab("/")
  for control in ["Keep", "Copy a link", "Tune down"] { tab.click(control) }
  friend = send_link(tab)
  expect tab.texts(css(`[data-kind="success"]`)) == ["The link is copied. ×"; 2]
  expect key_and_start(friend) == "D♭ major. Start on F4"
}

test "a link that was cut short says so" {
  tab = open_tab("/#round=eyJ0aXRsZSI6")
  expect tab.is_visible("That link is damaged, so its round can't be opened.")
  expect letters(tab).size == 28
}
