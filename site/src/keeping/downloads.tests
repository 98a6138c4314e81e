import test_tabs { BrowserTab, becomes_true, css, open_tab, wait }
import ../music/draft { Draft }
import ../page_helpers {
  letters, open_with_dad, open_with_verse, opening_letters, roster, score_file, texts_in,
}
import ./recorder { Recorder }

with test_tabs

test "the downloaded score has the title, the words and the notes, and no controls" {
  tab = open_tab("/")
  tab.type("Title", "Us & <co>")
  picture = score_file(tab)
  expect tab.downloads()[0].name == "Us-co.svg"
  expect picture.contains(">Us &amp; &lt;co&gt;</text>") and picture.contains(">boots</text>")
  expect picture.split_text(`class="head"`).list().size == 28 + 1
  expect picture.contains(".score .paper") and not picture.contains("Lock bar")
}

// The numbers that come straight after each of these marks, up to the next quote or parenthesis.
fn numbers_after(mark: Str, picture: Str) -> List<F64> {
  picture.split_text(mark)
    .list()[1..]
    .flat_map(rest => rest.cut('"').0.cut(')').0.words().list().filter_map(word => word.to_float()))
}

test "the downloaded score has the circle, then the list, then the directions, apart and in sight" {
  set_time_limit(2m)
  tab = open_with_dad()
  tab.click("4 bars apart")
  expect roster(tab).last() == "3 Dad from F♯3"
  expect tab.texts(css(".directions li")).last()
    == "Dad comes in as the first singer's second time round begins, at “Light”."

  picture = score_file(tab)
  [left, top, width, height] = numbers_after(`viewBox="`, picture) else panic("it has a frame")
  [radius] = numbers_after(`class="paper" r="`, picture) else panic("it has one circle")
  expect max(left, top) < -radius and radius < left + width

  cards = picture.split_text(`<g class="score" transform`).list()[1..].list()
  expect cards.map(card => texts_in(card).last())
    == ["from F♯3", "Dad comes in as the first singer&#39;s second time round begins, at “Light”."]

  var bottom = radius
  for card in cards {
    (x, y) = (numbers_after(` x="`, card)[0], numbers_after("translate(0 ", card)[0])
    expect bottom < y and left < x and x + numbers_after(` width="`, card)[0] < left + width
    bottom = y + numbers_after(` height="`, card)[0]
  }

  expect bottom < top + height
}

// These ranges are from section 2.2 of XML 1.0.
fn has_only_xml_characters(text: Str) -> Bool {
  for c in text.chars {
    if Int(c) is not 0x9 | 0xa | 0xd | 0x20..=0xd7ff | 0xe000..=0xfffd | 0x10000..=0x10ffff {
      return false
    }
  }

  true
}

test "the downloaded score opens even if its title was pasted with a soft line break" {
  tab = open_tab("/")
  tab.paste("Title", "\u{b}")
  expect has_only_xml_characters(score_file(tab))
}

test "the downloaded score opens whatever characters its words have" {
  codes = List.filled_by(159, code => code + 1) + [0xfffe, 0xffff, 0x1f3b5]
  syllables =
    codes.chunks(8).map(eight => eight.filter_map(code => Char.of(code)).map(c => "{c}").join(""))
  tab = open_with_verse("a" + syllables.join(" a"))
  picture = score_file(tab)
  expect has_only_xml_characters(picture)
  expect picture.contains("🎵")
}

test "the recording lasts until the third singer's last syllable has been held for two bars" {
  tab = open_tab("/")
  tab.type("Tempo", "160")
  tab.click("Keep")
  tab.click("Download a recording")
  expect becomes_true(5s, () => tab.downloads().size == 1)

  // Nineteen and a half bars and the held two last 32.25 seconds, and the echo takes one more.
  file = tab.downloads()[0]
  expect file.name == "Light-the-Lantern.wav" and file.body.size / (240 * 4) == 3325
}

test "a recording that's asked for while another is being made arrives after it" {
  set_time_limit(2m)
  tab = open_tab("/")
  for tempo in ["60", "160"] {
    tab.type("Tempo", tempo)
    for control in ["Keep", "Download a recording"] { tab.click(control) }
  }

  expect tab.downloads().is_empty()
  expect becomes_true(5s, () => tab.downloads().size == 2)
  expect tab.downloads().map(file => file.body.size / (240 * 4)) == [8700, 3325]
}

test "making a recording leaves the song as it was, with nothing to undo" {
  tab = open_tab("/")
  for control in ["Keep", "Download a recording"] { tab.click(control) }
  expect becomes_true(5s, () => tab.downloads().size == 1)
  expect tab.downloads()[0].body.size / (240 * 4) == 4707
  expect letters(tab).join(" ") == opening_letters and tab.is_disabled("Undo")
}

fn ask(tab: BrowserTab, title: Str) {
  tab.type("Title", title)
  for control in ["Keep", "Download a recording"] { tab.click(control) }
}

fn is_busy(tab: BrowserTab) -> Bool { tab.count(css("[role=status]"), showing: "Making") > 0 }

// A page test's worker takes 10 ms, so these pauses ask before, as and after a file arrives.
test "each request gives its own file, in order, and the page is busy until the last" {
  set_time_limit(2m)
  requests = [("A", 60, each(0, 2, 5)), ("B", 160, each(0, 2, 5)), ("B", 160, 0), ("C", 120, 10)]
  tab = open_tab("/")
  tab.type("Verse", "*Oh")
  for control in ["2 singers", "1 bar apart"] { tab.click(control) }
  for i, (title, tempo, pauses) in requests {
    tab.type("Tempo", "{tempo}")
    ask(tab, title)

    // From here on, the song isn't even finished.
    if i == requests.size - 1 { tab.click("Unisons") }
    for _ in 0..pauses {
      expect is_busy(tab) == (tab.downloads().size <= i)
      wait(5ms)
    }
  }

  // Two bars and the held two are 16 beats, and the echo takes a second.
  expect tab.is_disabled("Keep") and not is_busy(tab)
  expect tab.downloads().map(file => (file.name, file.body.size / (24_000 * 4)))
    == requests.map(((title, tempo, _)) => ("{title}.wav", 16 * 60 / tempo + 1))
}

data FailsForTwo {}

FailsForTwo is Recorder {
  fn record(self, tune: Draft) -> Recorder.record {
    if tune.dials.singers == 2 { :failed } else { :made([]) }
  }
}

test "each failure is reported by name, and stops no other" with Recorder = FailsForTwo {} {
  set_time_limit(2m)
  requests = [("A", each(2, 3)), ("B", each(2, 3)), ("C", 3)]
  tab = open_tab("/")
  for (title, singers) in requests {
    tab.click("{singers} singers")
    ask(tab, title)
  }

  // Someone who has walked away still finds out. The newest toast comes first.
  wait(1m)
  expect not is_busy(tab)
  expect tab.downloads().map(file => file.name)
    == requests.filter(it => it.1 == 3).map(it => "{it.0}.wav")
  expect tab.texts(css(`[data-kind="error"]`)).reversed()
    == requests.filter(it => it.1 == 2).map(it => "The recording {it.0}.wav couldn't be made. ×")
}
