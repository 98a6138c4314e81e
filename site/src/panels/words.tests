import test_tabs { css, open_tab, role }

with test_tabs

test "a typed verse goes round the score, with a note for each syllable" {
  tab = open_tab("/")
  tab.type("Title", "Tea")
  tab.type("Verse", "*Pour the *tea\nfor *you and *Gran-ny")
  expect tab.texts(css(".title")) == ["Tea"]
  expect tab.texts(css(".lyric")) == ["Pour", "the", "tea", "for", "you", "and", "Gran-", "ny"]
  expect tab.texts(css(".lyric.stressed")) == ["Pour", "tea", "you", "Gran-"]
  expect tab.count(css(".note")) == 8
  expect tab.texts(css(".tally")) == ["8 syllables in 2 bars"]
}

test "tapping a syllable stresses it, and tapping again brings the tune back" {
  tab = open_tab("/")
  tab.type("Verse", "*Pour the *tea")
  tune = tab.texts(css(".note"))
  tab.click(role(:button, "the"))
  expect tab.value("Verse") == "*Pour *the *tea"
  expect tab.texts(css(".tally")) == ["3 syllables in 2 bars"]
  tab.click(role(:button, "the"))
  expect tab.value("Verse") == "*Pour the *tea" and tab.texts(css(".note")) == tune
}

test "a verse with nothing to sing gets advice, and leaves the score alone" {
  tab = open_tab("/")
  tab.type("Verse", "- *")
  expect tab.has_text(role(:alert), "Type a few words to sing.")
  expect tab.count(css(".note")) == 28
  tab.type("Verse", "Oh")
  expect tab.count(css(".alert")) == 0 and tab.texts(css(".tally")) == ["1 syllable in 1 bar"]
}

test "one Undo takes back a whole burst of typing, and Redo restores it" {
  tab = open_tab("/")
  (words, tune) = (tab.value("Verse"), tab.texts(css(".note")))
  tab.type("Verse", "*Pour the *tea")
  tab.click("Undo")
  expect tab.value("Verse") == words and tab.texts(css(".note")) == tune
  expect tab.is_disabled("Undo")
  tab.click("Redo")
  expect tab.value("Verse") == "*Pour the *tea" and tab.is_disabled("Redo")
}

test "an example replaces the song, even over a mistake" {
  tab = open_tab("/")
  tab.type("Verse", "-")
  tab.click("Examples")
  tab.click("Moon Song")
  expect tab.value("Title") == "Moon Song"
  expect tab.texts(css(".tally")) == ["22 syllables in 12 bars"]
}
