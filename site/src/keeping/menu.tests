import test_tabs { becomes_true, css, open_tab }
import ../page_helpers { letters, open_with_verse, opening_letters, score_file, send_link }

with test_tabs

test "the downloaded score has the title, the words and the notes, and no controls" {
  tab = open_tab("/")
  tab.type("Title", "Us & <co>")
  picture = score_file(tab)
  expect tab.downloads()[0].name == "Us-co.svg"
  expect picture.contains(">Us &amp; &lt;co&gt;</text>") and picture.contains(">boots</text>")
  expect picture.split_text(`class="head"`).list().size == 28 + 1
  expect picture.contains(".score .paper") and not picture.contains("Lock bar")
}

// These ranges are from section 2.2 of XML 1.0.
fn has_only_xml_characters(text: Str) -> Bool {
  for c in text.chars {
    if Int(c) is not 0x9 | 0xa | 0xd | 0x20..=0xd7ff | 0xe000..=0xfffd | 0x10000..=0x10ffff {
      return false
    }
  }

  true
}

test "the downloaded score opens even if its title was pasted with a soft line break" {
  tab = open_tab("/")
  tab.paste("Title", "\u{b}")
  expect has_only_xml_characters(score_file(tab))
}

test "the downloaded score opens whatever characters its words have" {
  codes = List.filled_by(159, code => code + 1) + [0xfffe, 0xffff, 0x1f3b5]
  syllables =
    codes.chunks(8).map(eight => eight.filter_map(code => Char.of(code)).map(c => "{c}").join(""))
  tab = open_with_verse("a" + syllables.join(" a"))
  picture = score_file(tab)
  expect has_only_xml_characters(picture)
  expect picture.contains("🎵")
}

test "the recording lasts until the third singer's last syllable has been held for two bars" {
  tab = open_tab("/")
  tab.type("Tempo", "160")
  tab.click("Keep")
  tab.click("Download a recording")
  expect becomes_true(5s, () => tab.downloads().size == 1)

  // Nineteen and a half bars and the held two last 32.25 seconds, and the echo takes one more.
  file = tab.downloads()[0]
  expect file.name == "Light-the-Lantern.wav" and file.body.size / (240 * 4) == 3325
}

test "a recording that's asked for while another is being made arrives after it" {
  set_time_limit(2m)
  tab = open_tab("/")
  for tempo in ["60", "160"] {
    tab.type("Tempo", tempo)
    for control in ["Keep", "Download a recording"] { tab.click(control) }
  }

  expect tab.downloads().is_empty()
  expect becomes_true(5s, () => tab.downloads().size == 2)
  expect tab.downloads().map(file => file.body.size / (240 * 4)) == [8700, 3325]
}

test "making a recording leaves the song as it was, with nothing to undo" {
  tab = open_tab("/")
  for control in ["Keep", "Download a recording"] { tab.click(control) }
  expect becomes_true(5s, () => tab.downloads().size == 1)
  expect tab.downloads()[0].body.size / (240 * 4) == 4707
  expect letters(tab).join(" ") == opening_letters and tab.is_disabled("Undo")
}

test "a printout has the score and the poem, and no controls" {
  tab = open_tab("/")
  expect tab.is_visible("Regrow")
  tab.set_printing(true)
  expect tab.texts(css(".poem"))[0]
    .starts_with("Light the lantern, close the door, Leave your boots upon")
  expect letters(tab).size == 28 and not tab.is_visible("Regrow")
}

test "a link opens the same round for a friend, who can then make it their own" {
  tab = open_tab("/")
  tab.click("6/8")
  friend = send_link(tab)
  expect letters(friend) == letters(tab)
  friend.reload()
  expect letters(friend) == letters(tab)
  expect friend.texts(css(".legend")) == tab.texts(css(".legend"))
  friend.type("Title", "Mine")
  friend.reload()
  expect friend.value("Title") == "Mine"
}

test "a link that was cut short says so" {
  tab = open_tab("/#round=eyJ0aXRsZSI6")
  expect tab.is_visible("That link is damaged, so its round can't be opened.")
  expect letters(tab).size == 28
}

test "a round that isn't finished can't be kept" {
  tab = open_tab("/")
  tab.click("Lock bar 7")
  tab.type("Highest note", "70")
  expect tab.is_disabled("Keep")
}
