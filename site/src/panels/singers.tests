import test_tabs { css, open_tab }

with test_tabs

test "a hint shows when two singers would be on the same words" {
  tab = open_tab("/")
  for control in ["4 singers", "3 bars apart"] { tab.click(control) }
  expect tab.count(css(".doubled")) == 0
  tab.click("4 bars apart")
  expect tab.count(css(".doubled")) == 1
}
