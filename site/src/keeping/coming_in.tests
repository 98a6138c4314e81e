import test_tabs { BrowserTab, css, open_tab }
import ../page_helpers { open_with_verse }

with test_tabs

// What's said of coming in, which has to be the same on the page, on paper and in the file.
fn directions(tab: BrowserTab) -> List<Text> {
  shown = tab.texts(css(".entries li"))
  for control in ["Keep", "Download the score"] { tab.click(control) }
  picture = tab.downloads().last()?.text() else panic("it should be downloaded")
  engraved = picture.split_text("</text>").list().map(piece => "{piece.cut_last('>').1 else ""}")
  expect engraved.filter(it => it.contains("comes in")).map(it => it.replace("&#39;", "'")) == shown

  tab.set_printing(true)
  expect tab.texts(css(".entries li")) == shown
  tab.set_printing(false)
  shown
}

test "a singer who waits a whole verse or more is told which time round" {
  set_time_limit(2m)
  tab = open_tab("/")
  expect directions(tab).is_empty()
  for control in ["4 singers", "3 bars apart"] { tab.click(control) }
  expect directions(tab) == [
    "Singer 2 comes in on the first singer's first time round, at “on”.",
    "Singer 3 comes in on the first singer's first time round, at “Ev-”.",
    "Singer 4 comes in on the first singer's second time round, at “close”.",
  ]

  for control in ["3 singers", "4 bars apart"] { tab.click(control) }
  expect directions(tab) == [
    "Singer 2 comes in on the first singer's first time round, at “Round”.",
    "Singer 3 comes in as the first singer's second time round begins, at “Light”.",
  ]
}

test "with a short verse, each singer comes in on a later time round" {
  set_time_limit(2m)
  tab = open_with_verse(
    "*Light the *lan-tern, *close the *door,\n*Leave your *boots up-*on the *floor."
  )
  for control in ["4 singers", "3 bars apart"] { tab.click(control) }
  expect directions(tab) == [
    "Singer 2 comes in on the first singer's first time round, at “on”.",
    "Singer 3 comes in on the first singer's second time round, at “Leave”.",
    "Singer 4 comes in on the first singer's third time round, at “close”.",
  ]
}
