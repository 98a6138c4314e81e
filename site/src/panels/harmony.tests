import test_tabs { open_tab }
import ../page_helpers { letters, red_bars, report }

with test_tabs

test "a tune that was grown without thirds stays when more intervals are allowed" {
  tab = open_tab("/")
  tab.click("Thirds")
  bare = letters(tab)
  tab.click("Seconds")
  tab.click("Thirds")
  expect letters(tab) == bare
}

test "with only unisons allowed, every line has the same notes on its strong beats" {
  tab = open_tab("/")
  for interval in ["Thirds", "Fourths", "Fifths", "Sixths"] { tab.click(interval) }
  tune = letters(tab)
  for i in [0, 2, 4, 6] {
    expect [tune[i + 7], tune[i + 14], tune[i + 21]] == [tune[i]; 3]
  }
}

test "with nothing allowed the search gives up, and recovers when something is" {
  tab = open_tab("/")
  for interval in ["Unisons", "Thirds", "Fourths", "Fifths", "Sixths"] { tab.click(interval) }
  expect report(tab)
    .starts_with("The search gave up at all 8 bars. No notes were found that agree.")
  expect red_bars(tab).size == 8 and letters(tab).is_empty()
  tab.click("Unisons")
  expect report(tab).starts_with("The parts agree") and red_bars(tab).is_empty()
}

test "locks that leave the other notes no room are named, with their bars" {
  tab = open_tab("/")
  for control in ["Lock bar 1", "Lock bar 5", "2 singers"] { tab.click(control) }
  for interval in ["Unisons", "Fourths", "Fifths", "Sixths"] { tab.click(interval) }
  expect report(tab)
    == "The search gave up at bars 1 and 5. Your locks are kept. "
      + "Nothing was found to go with “Light” and “Round” in bars 1 and 5. "
      + "Free a lock there, widen the range or allow more intervals."
}
