// Tests the ways of moving a whole tune.
import test_tabs { BrowserTab, css, open_tab }
import ../page_helpers { key_and_start, letters, locked_letters, open_with_dad, saved_notes, voice }
import ../song

with test_tabs

fn refusal(tab: BrowserTab) -> Text { tab.texts(css(".refusal")).join("") }

test "a move out of reach is refused with the reason, and leaves nothing to undo" {
  tab = open_tab("/")
  tab.click("Tune up")
  expect refusal(tab)
    == "The tune can't go higher. On “Ev-”, singers 1, 2 and 3 would sing E♭5, above their highest note, D5."
  expect tab.is_disabled("Undo")

  tab.click("Tune down")
  expect key_and_start(tab) == "D♭ major. Start on F4" and refusal(tab) == ""
  tab.click("Tune down")
  expect refusal(tab)
    == "The tune can't go lower. On “close”, singers 1, 2 and 3 would sing B3, below their lowest note, C4."

  tab.click("Tune up")
  expect key_and_start(tab) == "D major. Start on F♯4"
  expect saved_notes(tab) == song.examples[0].song().tune().notes
}

test "each move is one step, and its key is spelled as its signature has it, in a link too" {
  tab = open_tab("/")
  tab.type("Highest note", "81")
  for _ in 0..4 { tab.click("Tune up") }
  for control in ["Keep", "Copy a link"] { tab.click(control) }
  friend = open_tab("/#{(tab.copied() else "").cut('#').1 else ""}", browser: "friend")
  for shown in [tab, friend] {
    expect key_and_start(shown) == "F♯ major. Start on A♯4"
    expect letters(shown)[..7].join(" ") == "A♯ F♯ G♯ F♯ E♯ G♯ A♯"
  }

  tab.click("Undo")
  expect key_and_start(tab) == "F major. Start on A4"
  expect letters(tab)[..7].join(" ") == "A F G F E G A"
}

test "locks move with the tune, while ranges and octaves stay" {
  tab = open_with_dad()
  for control in ["Lock bar 2", "Tune down"] { tab.click(control) }
  expect locked_letters(tab) == ["C", "E♭", "F"] and voice(tab) == "A2–D4, Deep, Lower"
  expect tab.value("Highest note") == "74" and tab.value("Name of singer 3") == "Dad"
}

test "a refusal names just the singer who couldn't reach" {
  tab = open_with_dad()
  tab.type("Highest note", "81")
  tab.click("Tune up")
  expect refusal(tab).ends_with("On “Ev-”, Dad would sing E♭4, above their highest note, D4.")
}

test "the written tune can't go beyond A5, though everyone sings it an octave lower" {
  tab = open_tab("/")
  tab.click("2 singers")
  for singer in [1, 2] {
    for control in ["Singer {singer}", "Deep for singer {singer}"] { tab.click(control) }
    tab.type("Highest note for singer {singer}", "74")
  }

  for _ in 0..8 { tab.click("Tune up") }
  expect key_and_start(tab) == "A major. Start on C♯5"
  expect refusal(tab)
    == "The tune can't go higher. “Ev-” would be written above A5, and the score stays within G2–A5."
}

test "a tune that isn't finished can't be moved" {
  tab = open_with_dad()
  tab.click("Higher for singer 3")
  expect tab.is_disabled("Tune up") and tab.is_disabled("Tune down")
}
