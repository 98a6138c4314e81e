// Tests the ways of moving a whole tune.
import test_tabs { BrowserTab, css, open_tab, role }
import ../helpers { opening_tune }
import ../page_helpers {
  key_and_start, letters, lock_all_bars, locked_letters, open_with_dad, open_with_verse,
  opening_letters, red_bars, report, roster, saved_notes, send_link, voice,
}

with test_tabs

fn refusal(tab: BrowserTab) -> Text { tab.texts(css(".refusal")).join("") }

test "a move out of reach is refused with the reason, and leaves nothing to undo" {
  tab = open_tab("/")
  tab.click("Tune up")
  expect refusal(tab)
    == "The tune can't go higher. On “Ev-”, singers 1, 2 and 3 would sing E♭5, above their highest note, D5."
  expect tab.is_disabled("Undo")

  tab.click("Tune down")
  expect key_and_start(tab) == "D♭ major. Start on F4" and refusal(tab) == ""
  tab.click("Tune down")
  expect refusal(tab)
    == "The tune can't go lower. On “close”, singers 1, 2 and 3 would sing B3, below their lowest note, C4."

  tab.click("Tune up")
  expect key_and_start(tab) == "D major. Start on F♯4"
  expect saved_notes(tab) == opening_tune().notes
}

test "a refusal is in sight, though its button is at the bottom of the window" {
  set_time_limit(2m)
  tab = open_with_dad()
  tab.resize(1366, 768)
  tab.click("Tune up")
  box = tab.bounding_box(css(".refusal"))
  expect box.y + box.height <= 768.0
}

test "each move is one step, and its key is spelled as its signature has it, in a link too" {
  tab = open_tab("/")
  tab.type("Highest note", "81")
  for _ in 0..4 { tab.click("Tune up") }
  friend = send_link(tab)
  for shown in [tab, friend] {
    expect key_and_start(shown) == "F♯ major. Start on A♯4"
    expect letters(shown)[..7].join(" ") == "A♯ F♯ G♯ F♯ E♯ G♯ A♯"
  }

  tab.click("Undo")
  expect key_and_start(tab) == "F major. Start on A4"
  expect letters(tab)[..7].join(" ") == "A F G F E G A"
}

test "locks move with the tune, while ranges and octaves stay" {
  tab = open_with_dad()
  for control in ["Lock bar 2", "Tune down"] { tab.click(control) }
  expect locked_letters(tab) == ["C", "E♭", "F"] and voice(tab) == "A2–D4, Deep, Lower"
  expect tab.value("Highest note") == "74" and tab.value("Name of singer 3") == "Dad"
}

test "a refusal names just the singer who couldn't reach" {
  tab = open_with_dad()
  tab.type("Highest note", "81")
  tab.click("Tune up")
  expect refusal(tab).ends_with("On “Ev-”, Dad would sing E♭4, above their highest note, D4.")
}

test "the written tune can't go beyond A5, though everyone sings it an octave lower" {
  tab = open_tab("/")
  tab.click("2 singers")
  for singer in [1, 2] {
    for control in ["Singer {singer}", "Deep for singer {singer}"] { tab.click(control) }
    tab.type("Highest note for singer {singer}", "74")
  }

  for _ in 0..8 { tab.click("Tune up") }
  expect key_and_start(tab) == "A major. Start on C♯5"
  expect refusal(tab)
    == "The tune can't go higher. “Ev-” would be written above A5, and the score stays within G2–A5."
}

test "the written tune can't go below G2" {
  set_time_limit(2m)
  tab = open_tab("/")
  tab.type("Lowest note", "43")
  for _ in 0..18 { tab.click("Tune down") }
  expect key_and_start(tab) == "A♭ major. Start on C3" and refusal(tab) == ""
  tab.click("Tune down")
  expect key_and_start(tab) == "A♭ major. Start on C3"
  expect refusal(tab)
    == "The tune can't go lower. “close” would be written below G2, and the score stays within G2–A5."
}

test "a tune that isn't finished can't be moved" {
  tab = open_with_dad()
  tab.click("Higher for singer 3")
  expect tab.is_disabled("Tune up") and tab.is_disabled("Tune down")
}

fn offer(tab: BrowserTab) -> Text { tab.texts(css(".offer span")).join("") }

test "a tune that's left stuck is offered lower, and taking that is one step" {
  tab = open_with_dad()
  lock_all_bars(tab)
  tab.type("Highest note for singer 3", "61")
  expect red_bars(tab) == [7.0] and report(tab).contains("Dad would sing D4")
  expect offer(tab) == "Your earlier tune fits 1 semitone lower, in D♭ major."
  tab.click("Keep my tune")
  expect letters(tab)[..7].join(" ") == "F D♭ E♭ D♭ C E♭ F" and locked_letters(tab).size == 28
  expect offer(tab) == "" and voice(tab) == "A2–D♭4, Lower"
  tab.click("Undo")
  expect red_bars(tab) == [7.0] and offer(tab) == ""
  tab.type("Highest note for singer 3", "60")
  expect red_bars(tab) == [4.0, 5.0, 7.0] and offer(tab) == ""
}

fn mixed_with_a_lock() -> BrowserTab {
  tab = open_tab("/")
  for control in ["Lock bar 1", "Mixed"] { tab.click(control) }
  expect offer(tab) == "Your earlier tune fits 2 semitones lower, in C major."
  tab
}

test "a tune that was replaced comes back moved, with its rhythm and its locks" {
  tab = mixed_with_a_lock()
  expect letters(tab).size == 28 and letters(tab).join(" ") != opening_letters
  tab.click("Keep my tune")
  expect letters(tab).join(" ") == "E C D C B D E E F G A B A G G A B A G F G C A G F D D C"
  expect locked_letters(tab) == ["E", "C", "D", "C"]
  expect saved_notes(tab).map(note => (note.start, note.length))
    == opening_tune().notes.map(note => (note.start, note.length))
}

test "the offer is the tune from before the whole series, which a child can then sing an octave higher" {
  tab = mixed_with_a_lock()
  tab.click("Deep")
  expect offer(tab) == "Your earlier tune fits 12 semitones lower, in D major."
  tab.click("Keep my tune")
  expect letters(tab).join(" ") == opening_letters and key_and_start(tab) == "D major. Start on F♯3"

  notes = saved_notes(tab)
  for control in ["Singer 2", "Children for singer 2"] { tab.click(control) }
  expect voice(tab) == "C4–D5, Children, Higher" and roster(tab)[1] == "2 Singer 2 from F♯4"
  expect saved_notes(tab) == notes
  tab.click("Lower for singer 2")
  expect report(tab).contains("No pitch is within everyone's reach.")
  expect locked_letters(tab).size == 4 and offer(tab) == ""
  tab.click("Higher for singer 2")
  expect saved_notes(tab) == notes and tab.is_enabled("Sing")
}

test "the offer may be no move at all, or a move up, and a series spans several controls" {
  tab = mixed_with_a_lock()
  tab.click("2 singers")
  tab.type("Highest note", "79")
  expect offer(tab) == "Your earlier tune fits just as it was, in D major."
  tab.type("Lowest note for singer 1", "64")
  expect offer(tab) == "Your earlier tune fits 3 semitones higher, in F major."
}

test "a name, or a press that changes nothing, leaves the offer, and taking it keeps the name" {
  tab = mixed_with_a_lock()
  tab.type("Name of singer 1", "Jo")
  for control in ["2 bars apart", "Note 5, close", "Hear singer 2"] { tab.click(control) }
  tab.press("ctrl+shift+z")
  tab.click("Keep my tune")
  expect key_and_start(tab) == "C major. Start on E4" and tab.value("Name of singer 1") == "Jo"
}

test "a Regrow that leaves the search stuck leaves the offer, and is no step for Undo" {
  tab = open_tab("/")
  for control in ["Lock bar 7", "Mixed", "Regrow", "Regrow", "Regrow"] { tab.click(control) }
  expect offer(tab) == "Your earlier tune fits 2 semitones lower, in C major."
  if each(true, false) {
    tab.click("Keep my tune")
    expect letters(tab)[..4] == ["E", "C", "D", "C"]
  } else {
    tab.click("Undo")
    expect letters(tab).join(" ") == opening_letters and key_and_start(tab).starts_with("D major")
    expect locked_letters(tab) == ["D", "B", "A", "G"]
  }
}

test "any other change, Undo or a reload ends the offer" {
  set_time_limit(2m)
  tab = mixed_with_a_lock()
  match each(0..7) {
    0 => tab.type("Title", "Ours")
    1 => tab.type("Tempo", "80")
    2 => tab.click("Lock bar 2")
    3 => tab.click(role(:button, "close"))
    4 => for control in ["2 singers", "Undo"] { tab.click(control) }
    5 => for control in ["Undo", "Redo"] { tab.click(control) }
    else => tab.reload()
  }

  expect offer(tab) == ""
}

test "a series that begins while the search is stuck counts from its first finished tune" {
  tab = open_with_dad()
  lock_all_bars(tab)
  tab.type("Highest note for singer 3", "61")
  tab.reload()
  tab.click("4 singers")
  expect offer(tab) == ""
  for control in ["2 singers", "3 singers"] { tab.click(control) }
  expect offer(tab) == "Your earlier tune fits 1 semitone lower, in D♭ major."
}

test "the longest verse can be sung in three octaves, and moved, and kept" {
  set_time_limit(3m)
  tab = open_with_verse("*la\n".repeat(80))
  for control in ["4 singers", "1 bar apart", "Singer 4", "Deep for singer 4", "Singer 2"] {
    tab.click(control)
  }

  tab.type("Highest note for singer 2", "81")
  tab.click("Higher for singer 2")
  expect letters(tab).size == 80 and voice(tab) == "C4–A5, Higher"

  // Everyone reaches C4–A4, of which D major leaves C4 free.
  tab.click("Tune down")
  lowered = saved_notes(tab)
  expect key_and_start(tab).starts_with("D♭ major")
  tab.click("Deep")
  tab.click("Mixed")
  tab.click("Keep my tune")
  expect saved_notes(tab) == lowered
}
