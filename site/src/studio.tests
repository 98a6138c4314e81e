import codec
import test_tabs { BrowserTab, css, open_blank_tab, open_tab, role }
import ./page_helpers { letters, locked_letters, open_with_verse, red_bars, saved_notes, send_link }

with test_tabs

test "the song and its locks are still there after a reload" {
  tab = open_tab("/")
  tab.type("Title", "Ours")
  tab.click("Regrow")
  tab.click("Lock bar 2")
  before = letters(tab)
  tab.reload()
  expect tab.value("Title") == "Ours" and letters(tab) == before
  expect locked_letters(tab) == before[4..7]
}

test "a search that gave up is still explained after a reload" {
  tab = open_tab("/")
  tab.click("Lock bar 7")
  tab.type("Highest note", "73")
  tab.reload()
  expect red_bars(tab) == [7.0] and locked_letters(tab).size == 4
}

test "the page opens on its example if what's saved can't be read" {
  tab = open_blank_tab()
  tab.store(:local, "song", each("oops", `{"title":"","verse":"","dials":{},"notes":[]}`))
  tab.visit("/")
  expect tab.value("Title") == "Light the Lantern" and letters(tab).size == 28
}

test "a verse with a word that's too long is still there after a reload" {
  tab = open_tab("/")
  tab.type("Verse", "Congratulations, *dear *Gran")
  tab.reload()
  expect tab.value("Verse") == "Congratulations, *dear *Gran"
}

test "whatever words are in the field, they outlast the other controls, Undo and a reload" {
  set_time_limit(2m)
  (text, alerts): (Text, Int) =
    each(("*Oh my", 0), ("Congratulations all", 1), ("la ".repeat(81), 1))
  tab = open_with_verse(text)
  tab.click("Undo")
  expect tab.value("Verse").starts_with("*Light") and tab.count(css(".alert")) == 0

  for control in ["Redo", "Regrow", "3/4", "Lock bar 1", "Unlock all"] { tab.click(control) }
  tab.type("Title", "A")
  tab.reload()
  expect tab.value("Verse") == text and tab.count(css(".alert")) == alerts
}

test "a field that was emptied has the score's verse again after a reload" {
  tab = open_tab("/")
  tab.type("Verse", "*")
  tab.reload()
  expect tab.value("Verse").starts_with("*Light")
}

test "each tab still has its own song after a reload" {
  (one, other) = (open_tab("/"), open_tab("/"))
  one.type("Title", "A")
  other.type("Title", "B")
  one.reload()
  other.reload()
  expect [one, other, open_tab("/")].map(tab => tab.value("Title")) == ["A", "B", "B"]
}

// The page wrote this when a dash still split nothing.
const joined_song = `{"title":"Light the Lantern","verse":"*Stars in the *sky—the *moon is *high",`
  + `"dials":{"singers":3,"gap":2,"low":60,"high":74,`
  + `"allowed":["unison","third","fourth","fifth","sixth"],"key":{"home":"d","scale":"major"},`
  + `"meter":"walking","leaps":1,"bounce":1,"tempo":112},"notes":[[62,12,"locked"],[64,6,"locked"],`
  + `[66,6,"locked"],[67,24,"locked"],[69,18,"locked"],[66,6,"locked"],[62,24,"locked"]]}`

fn expect_joined_song(tab: BrowserTab) {
  expect tab.texts(css("#engraving .lyric")).join(" ") == "Stars in the sky—the moon is high"
  expect locked_letters(tab).join(" ") == "D E F♯ G A F♯ D"
  expect saved_notes(tab).map(note => note.length) == [12, 6, 6, 24, 18, 6, 24]
}

test "a song that was kept with a joined syllable stays so through saving and sharing" {
  set_time_limit(2m)
  tab = open_blank_tab()
  match each("link", "song", "songbook") {
    "link" => tab.visit("/#round={codec.base64_url(joined_song)}")
    "song" => {
      tab.store(:local, "song", joined_song)
      tab.visit("/")
    }
    else => {
      tab.store(:local, "songbook", "[{joined_song}]")
      tab.visit("/")
      tab.click("Open Light the Lantern")
    }
  }

  expect_joined_song(tab)
  for _ in 0..2 { tab.click(role(:button, "sky—the")) }
  tab.type("Tempo", "80")
  tab.reload()
  expect_joined_song(tab)
  expect_joined_song(send_link(tab))
}

test "typing splits a joined syllable, whose first piece keeps its lock, and Undo joins it again" {
  tab = open_tab("/#round={codec.base64_url(joined_song)}")
  tab.press_in("Verse", "end")
  tab.press("!")
  expect tab.texts(css(".lyric")).join(" ") == "Stars in the sky— the moon is high!"
  expect saved_notes(tab).map(note => if note.is_locked() { some(note.pitch) } else { none })
    == [62, 64, 66, 67, none, 69, 66, 62]
  tab.click("Undo")
  expect_joined_song(tab)
}

test "saved words that were refused for their hyphens wait to be typed in, and say so" {
  tab = open_blank_tab()
  refused = "*Un-der-*stand-ing".replace("-", "\u{2011}")
  tab.store(
    :local,
    "song",
    joined_song.replace(`"dials"`, `"unfit_text":"` + refused + `","dials"`),
  )
  tab.visit("/")
  expect_joined_song(tab)
  expect tab.value("Verse") == refused and tab.has_text(css("#verse-help"), "can be set now")
  tab.press_in("Verse", "end")
  tab.press("!")
  expect tab.texts(css(".lyric")) == ["Un-", "der-", "stand-", "ing!"]
  expect tab.count(css(".alert")) == 0
}
