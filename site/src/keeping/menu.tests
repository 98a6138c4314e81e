import test_tabs { open_tab }

with test_tabs

test "a round that isn't finished can't be kept" {
  tab = open_tab("/")
  tab.click("Lock bar 7")
  tab.type("Highest note", "70")
  expect tab.is_disabled("Keep")
}
