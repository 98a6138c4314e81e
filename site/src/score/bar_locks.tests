import test_tabs { css, open_tab }
import ../page_helpers {
  head_of, letters, lock_all_bars, locked_letters, open_with_verse, red_bars, report, saved_notes,
}

with test_tabs

test "locked bars stay while the rest regrows" {
  tab = open_tab("/")
  before = letters(tab)
  tab.click("Lock bar 1")
  tab.press_in("Lock bar 4", "enter")
  expect tab.attribute("Lock bar 4", "aria-pressed") == "true"
  for _ in 0..3 {
    tab.click("Regrow")
    expect locked_letters(tab) == before[0..4] + before[11..14]
    expect letters(tab).size == 28 and letters(tab) != before
  }
}

test "a locked bar is drawn in the same rhythm after Regrow and each dial but the time's" {
  tab = open_tab("/")
  tab.click("Lock bar 1")
  tab.click("6/8")
  before = [0, 1, 2, 3].map(note => head_of(tab, note).turn)
  for (dial, setting) in [("Bounce", "4"), ("Bounce", "0"), ("Leaps", "4"), ("Scale", "minor")] {
    tab.type(dial, setting)
    for note, turn in before { expect (head_of(tab, note).turn - turn).abs() < 0.001 }
  }

  for control in ["2 singers", "1 bar apart", "Mixed", "Fifths", "Regrow"] {
    tab.click(control)
    for note, turn in before { expect (head_of(tab, note).turn - turn).abs() < 0.001 }
  }
}

test "a locked bar keeps the note that's held into it" {
  tab = open_tab("/")
  tab.click("Examples")
  tab.click("Moon Song")

  // Bar 4 has two beats of "hill", which began in bar 3, and then "The".
  bar = letters(tab)[6..8].list()
  tab.click("Lock bar 4")
  tab.click("Regrow")
  expect locked_letters(tab) == bar
}

test "unlocking a bar frees a note that's held into it only if it has no other" {
  tab = open_tab("/")
  tab.click("3/4")
  (words, locks_left) = each(("The *moon *is *up", 1), ("*Moon *is *up", 0))
  tab.type("Verse", words)
  tab.click("Lock bar 4")
  expect tab.attribute("Lock bar 3", "aria-pressed") == "true"
  tab.click("Lock bar 4")
  expect tab.attribute("Lock bar 4", "aria-pressed") == "false"
  expect locked_letters(tab).size == locks_left
}

test "unlocking changes no note" {
  tab = open_tab("/")
  before = letters(tab)
  for bar in [1, 2, 1] { tab.click("Lock bar {bar}") }
  expect locked_letters(tab) == before[4..7]
  tab.click("Unlock all")
  expect locked_letters(tab).is_empty() and letters(tab) == before
  expect tab.is_disabled("Unlock all")
}

test "with every bar locked, there's nothing to regrow" {
  tab = open_tab("/")
  lock_all_bars(tab)
  expect tab.is_disabled("Regrow")
}

test "a range that leaves out a locked note keeps the locks, and points to that bar" {
  tab = open_tab("/")
  for bar in [2, 7] { tab.click("Lock bar {bar}") }
  locked = locked_letters(tab)
  tab.type("Highest note", "73")
  expect report(tab)
    == "The search gave up at bar 7. Your locks are kept. "
      + "In bar 7, “Ev” is locked on D5, so singers 1, 2 and 3 would sing D5, above their highest note, C♯5. "
      + "Unlock it, move it or widen the range."
  expect red_bars(tab) == [7.0] and letters(tab) == locked

  // A bar that has no notes yet can't be locked.
  tab.click("Lock bar 3")
  expect letters(tab) == locked

  tab.click("Lock bar 7")
  expect letters(tab).size == 28 and locked_letters(tab) == locked[..3]
}

test "locks survive the verse being typed out again with a new first line" {
  set_time_limit(2m)
  tab = open_tab("/")
  tab.click("Lock bar 8")
  locked = locked_letters(tab)
  tab.type("Verse", "*Oh *my\n" + tab.value("Verse"))
  expect locked_letters(tab) == locked
  expect tab.attribute("Lock bar 9", "aria-pressed") == "true"
}

test "up to twenty bars have padlocks, and with more, a bar's number still locks it" {
  set_time_limit(2m)
  (bars, padlocks) = each((20, 20), (21, 0))
  tab = open_with_verse("*la\n".repeat(bars))
  expect tab.count(css(".bar-number")) == bars and tab.count(css(".padlock")) == padlocks
  tab.click("Lock bar {bars}")
  expect locked_letters(tab).size == 1 and saved_notes(tab)[bars - 1].is_locked()
}
