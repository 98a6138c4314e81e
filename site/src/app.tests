import test_tabs { becomes_true, css, open_tab }

with test_tabs

test "the page opens on a finished round, with a note for each syllable" {
  tab = open_tab("/")
  expect tab.count(css(".lyric")) == 28 and tab.count(css(".note")) == 28
  expect tab.texts(css(".lyric"))[..4] == ["Light", "the", "lan-", "tern,"]
  expect tab.texts(css(".bar-number")) == ["1", "2", "3", "4", "5", "6", "7", "8"]
  expect tab.texts(css(".legend"))[..2] == ["3 singers, 2 bars apart", "D major · 4/4 · ♩ = 112"]
}

test "Regrow finds another tune" {
  tab = open_tab("/")
  before = tab.texts(css(".note"))
  tab.click("Regrow")
  expect tab.count(css(".note")) == 28 and tab.texts(css(".note")) != before
}

test "the real choir starts on the audio thread, and reports its place" {
  set_time_limit(2m)
  tab = open_tab("/")
  tab.click("Sing")
  expect becomes_true(1m, () => tab.count(css(".word")) == 3)
}

test "the page fits a phone, a tablet and a laptop" {
  tab = open_tab("/")
  tab.click("4 singers")
  for width in [340, 768, 1130] {
    tab.resize(width, 700)
    expect not tab.overflows_horizontally(css("html, .left, .stage, .right"))
  }
}
