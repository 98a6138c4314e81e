import test_tabs { becomes_true, css, open_tab }
import ./page_helpers {
  FakeSpeakers, head_of, letters, opening_letters, paste_verse, rain, score_file, texts_in,
}

with test_tabs

test "the page opens on a finished round, with a note for each syllable" {
  tab = open_tab("/")
  expect tab.count(css(".lyric")) == 28 and tab.count(css(".note")) == 28
  expect tab.texts(css(".lyric"))[..4] == ["Light", "the", "lan-", "tern,"]
  expect tab.texts(css(".bar-number")) == ["1", "2", "3", "4", "5", "6", "7", "8"]
  expect tab.texts(css(".legend"))[..2] == ["3 singers, 2 bars apart", "D major · 4/4 · ♩ = 112"]
}

test "the example in README.md works as it's shown" with Speakers = FakeSpeakers {} {
  set_time_limit(2m)
  tab = open_tab("/")
  tab.type("Title", "Rain on the Roof")
  paste_verse(tab, rain)
  expect tab.is_visible("28 syllables in 8 bars") and tab.texts(css(".lyric"))[0] == "Rain"
  expect letters(tab).join(" ") == opening_letters
  tab.click("2 singers")
  expect tab.texts(css(".legend"))[0] == "2 singers, 2 bars apart"
  for control in ["Sing", "Hear singer 2", "Stop", "Lock bar 1", "Regrow"] { tab.click(control) }
  expect letters(tab)[..4] == ["F♯", "D", "E", "D"] and letters(tab).join(" ") != opening_letters
  expect texts_in(score_file(tab)).has("Rain") and tab.downloads()[0].name == "Rain-on-the-Roof.svg"
}

test "Regrow finds another tune" {
  tab = open_tab("/")
  before = tab.texts(css(".note"))
  tab.click("Regrow")
  expect tab.count(css(".note")) == 28 and tab.texts(css(".note")) != before
}

test "the real choir starts on the audio thread, and reports its place" {
  set_time_limit(2m)
  tab = open_tab("/")
  tab.click("Sing")
  expect becomes_true(1m, () => tab.count(css(".word")) == 3)
}

test "the page fits a phone, a tablet and a laptop" {
  tab = open_tab("/")
  tab.click("4 singers")
  for width in [340, 768, 1180] {
    tab.resize(width, 700)
    expect not tab.overflows_horizontally(css("html, .left, .stage, .right"))
  }
}

// The staff's lines and spaces from middle C up to D5, as they're read in D major.
const staff_names: List<Text> = ["C♯", "D", "E", "F♯", "G", "A", "B", "C♯", "D"]
const staff_pitches = [61, 62, 64, 66, 67, 69, 71, 73, 74]

test "a tune that's read off the staff has only the ticked intervals, all the way round" {
  tab = open_tab("/")
  for control in ["2 singers", "Unisons", "Fourths", "Fifths"] { tab.click(control) }
  for _ in 0..4 {
    tab.click("Regrow")
    steps = List.filled_by(
      28,
      i => ((head_of(tab, i).radius - 217.0) / 13.25).round().to_int_clamped(-99, 99),
    )
    expect steps.map(step => staff_names[step]) == letters(tab)

    expect tab.texts(css(".legend"))[2] == "Start on {staff_names[steps[0]]}{4 + steps[0] / 7}"

    // Each line has seven syllables, of which the odd ones are on strong beats.
    for i in 0..28 {
      apart = (staff_pitches[steps[i]] - staff_pitches[steps[(i + 7) % 28]]).abs()
      if i % 7 % 2 == 0 { expect apart is 3 | 4 | 8 | 9 }
    }
  }
}

test "clicking and typing at random breaks nothing" {
  set_time_limit(3m)
  open_tab("/").run_random_steps(60)
}
