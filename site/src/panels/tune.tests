import test_tabs { css, open_tab }
import ../page_helpers { head_of, letters }

with test_tabs

test "turning a dial back brings the tune back" {
  tab = open_tab("/")
  before = letters(tab)
  tab.type("Leaps", "4")
  expect letters(tab) != before
  tab.type("Leaps", "1")
  expect letters(tab) == before and tab.is_disabled("Undo")
}

test "two settings can be compared back and forth" {
  tab = open_tab("/")
  tab.click("3/4")
  waltz = letters(tab)
  tab.click("4/4")
  tab.click("3/4")
  expect letters(tab) == waltz
}

test "the key, the time and the tempo reach the score" {
  tab = open_tab("/")
  tab.type("Home note", "B♭")
  tab.type("Scale", "pentatonic")
  tab.click("3/4")
  tab.type("Tempo", "80")
  expect tab.texts(css(".legend"))[1] == "B♭ pentatonic · 3/4 · ♩ = 80"
  expect letters(tab).size == 28 and letters(tab).all(it => it is "B♭" | "C" | "D" | "F" | "G")
  expect tab.count(css(".bar-number")) == 16
}

test "the Key dial has twelve home notes, two of which have other names in minor" {
  tab = open_tab("/")
  homes = css(`[aria-label="Home note"] option`)
  expect tab.texts(homes).join(" ") == "C D♭ D E♭ E F F♯ G A♭ A B♭ B"
  tab.type("Home note", "A♭")
  expect tab.texts(css(".legend"))[1].starts_with("A♭ major")
  tab.type("Scale", "minor")
  expect tab.texts(homes).join(" ") == "C C♯ D E♭ E F F♯ G G♯ A B♭ B"
  expect tab.texts(css(".legend"))[1].starts_with("G♯ minor")
  expect letters(tab).size == 28
    and letters(tab).all(it => it is "G♯" | "A♯" | "B" | "C♯" | "D♯" | "E" | "F♯")
}

test "with no bounce, the notes are drawn a quarter note apart" {
  tab = open_tab("/")
  tab.type("Bounce", "0")
  expect List.filled_by(9, i => (head_of(tab, i).turn * 32.0).floor())
    == [0.0, 1.0, 2.0, 3.0, 4.0, 5.0, 6.0, 8.0, 9.0]
}
