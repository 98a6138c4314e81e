// Tests the Voices panel, and how it works with the other dials.
import test_tabs { BrowserTab, css, open_tab, role }
import ../helpers { opening_tune }
import ../page_helpers {
  drag_highest, head_of, letters, lock_all_bars, locked_letters, open_with_dad, opening_letters,
  red_bars, report, saved_notes, send_link, voice,
}

with test_tabs

fn has_opening_tune(tab: BrowserTab) -> Bool {
  letters(tab).join(" ") == opening_letters and tab.is_enabled("Sing")
}

test "a deep singer sings an octave lower, and the score is unchanged" {
  tab = open_tab("/")
  heads = List.filled_by(28, note => head_of(tab, note))
  tab.click("Singer 3")
  expect voice(tab) == "C4–D5, Shared"
  tab.click("Deep for singer 3")
  expect voice(tab) == "A2–D4, Deep, Lower" and has_opening_tune(tab)
  expect List.filled_by(28, note => head_of(tab, note)) == heads
  expect saved_notes(tab) == opening_tune().notes
  tab.click("Singer 2")
  expect voice(tab) == "C4–D5, Shared"
}

test "a singer can return to the shared range, and follows it from then on" {
  tab = open_tab("/")
  for control in ["Singer 3", "Deep for singer 3", "Shared for singer 3"] { tab.click(control) }
  expect voice(tab) == "C4–D5, Shared" and tab.is_disabled("Undo")
  tab.click("Mixed")
  expect voice(tab) == "A3–C5, Shared"
}

test "the shared range limits only those who sing in it" {
  tab = open_with_dad()
  for singer in [1, 2] {
    tab.click("Singer {singer}")
    tab.click("Children for singer {singer}")
  }

  tab.click("Deep")
  expect voice(tab) == "C4–D5, Children, As written" and has_opening_tune(tab)
  expect tab.is_visible("Everyone has their own range, so the shared one limits nobody.")
}

test "only the ends of a drag count, for the tune and for the octave" {
  set_time_limit(2m)
  tab = open_with_dad()
  drag_highest(tab, [62, 48, 64], range: "Range for singer 3")
  expect voice(tab) == "A2–E4, Lower" and has_opening_tune(tab)
}

test "a drag that ends where it began leaves a singer in the shared range" {
  set_time_limit(2m)
  tab = open_tab("/")
  drag_highest(tab, [74, 66, 74], range: "Range for singer 1")
  expect voice(tab) == "C4–D5, Shared" and has_opening_tune(tab) and tab.is_disabled("Undo")
}

test "turning a range straight back restores the tune, and the octave that the family picked" {
  tab = open_with_dad()
  tab.click("As written for singer 3")
  narrow = letters(tab)
  expect narrow.size == 28 and narrow.all(it => it is "C♯" | "D")
  tab.type("Lowest note for singer 3", "43")
  tab.type("Highest note for singer 3", "57")
  expect voice(tab) == "G2–A3, Lower"
  tab.click("Deep for singer 3")
  expect voice(tab) == "A2–D4, Deep, As written" and letters(tab) == narrow
}

test "an octave can make two locks clash, until their interval is allowed" {
  tab = open_tab("/")
  for control in ["2 singers", "4 bars apart", "Fourths"] { tab.click(control) }
  expect has_opening_tune(tab)
  lock_all_bars(tab)
  tab.click("Deep for singer 1")
  expect voice(tab) == "A2–D4, Deep, Lower"
  expect red_bars(tab) == [4.0, 8.0] and locked_letters(tab).size == 28
  expect report(tab)
    .contains("singer 1's A3 on “floor.” is a fourth below singer 2's D4 on “long!”.")
  expect not tab.is_visible("Keep my tune")
  tab.click("Fourths")
  expect has_opening_tune(tab)
}

test "a dropped singer limits nothing, and comes back with their name and voice" {
  tab = open_with_dad()
  lock_all_bars(tab)
  tab.type("Highest note for singer 3", "60")
  expect red_bars(tab) == [4.0, 5.0, 7.0]
  tab.click("2 singers")
  expect has_opening_tune(tab) and voice(tab) == "C4–D5, Shared"
  tab.reload()
  for control in ["3 singers", "Singer 3"] { tab.click(control) }
  expect voice(tab) == "A2–C4, Lower" and red_bars(tab) == [4.0, 5.0, 7.0]
  expect tab.value("Name of singer 3") == "Dad"
}

test "a note moves only where everyone can reach it" {
  tab = open_with_dad()
  tab.type("Highest note", "81")
  tab.click("Note 22, Ev")
  expect tab.is_disabled("Higher")
  tab.type("Highest note for singer 3", "64")
  tab.click("Higher")
  expect tab.texts(css(".picked-note")) == ["“Ev” on E5"] and tab.is_disabled("Higher")
}

test "a picked note's intervals are those that are really sung" {
  tab = open_with_dad()
  tab.click("Note 1, Light")

  // The third singer's A3 and D4 are below F♯4, where the others' A4 and D5 are above it.
  expect report(tab)
    == "It makes a unison or octave with “Leave” on F♯4, a third or a sixth with “Round” on A4, a third or a sixth with “Ev” on D5."
}

test "a name has up to twelve characters, however they're encoded" {
  tab = open_tab("/")
  letter = each("W", "e\u{301}", "👩‍👧")
  for _ in 0..13 { tab.paste("Name of singer 1", letter) }
  expect tab.value("Name of singer 1") == letter.repeat(12)
  expect has_opening_tune(tab)
  tab.click("Undo")
  expect tab.value("Name of singer 1") == "" and tab.is_disabled("Undo")
}

test "a mute button's tip has its singer's name" {
  tab = open_with_dad()
  expect tab.attribute("Hear singer 2", "data-tip") == "Mute this part, to sing it yourself"
  expect tab.attribute("Hear singer 3", "data-tip") == "Mute Dad's part, to sing it yourself"
  tab.click("Hear singer 3")
  expect tab.attribute("Hear singer 3", "data-tip") == "Hear Dad's part again"
}

test "names and voices outlast changes to the title and the words" {
  tab = open_with_dad()
  tab.type("Title", "Ours")
  tab.click(role(:button, "Light"))
  for verse in ["Congratulations", "*Oh my"] { tab.type("Verse", verse) }
  expect tab.value("Name of singer 3") == "Dad" and voice(tab) == "A2–D4, Deep, Lower"
}

test "names and voices last through a reload, a link and the songbook" {
  tab = open_with_dad()
  friend = send_link(tab)
  for control in ["Keep", "Add to the songbook"] { tab.click(control) }
  if each(false, true) {
    tab.reload()
  } else {
    for control in ["Examples", "Moon Song", "Open Light the Lantern"] { tab.click(control) }
  }

  for opened in [tab, friend] {
    opened.click("Singer 3")
    expect opened.value("Name of singer 3") == "Dad" and voice(opened) == "A2–D4, Deep, Lower"
    expect has_opening_tune(opened)
  }
}
