import random
import test_tabs { BrowserTab, css, open_tab }
import ./page_helpers { FakeSpeakers, letters, locked_letters, opening_letters, saved_notes }
import ./singing/speakers { Speakers }

with test_tabs, Speakers = FakeSpeakers {}

test "keys regrow, undo and sing, but not while someone is typing" {
  tab = open_tab("/")
  before = letters(tab)
  tab.press("r")
  expect letters(tab) != before
  tab.press("ctrl+z")
  tab.press("s")
  tab.type("Title", "rs")
  expect letters(tab) == before and tab.is_visible("Stop")
}

fn hold(tab: BrowserTab, key: Str, repeats: Int) {
  tab.key_down(key)
  for _ in 0..repeats { tab.key_repeat(key) }
  tab.key_up(key)
}

test "holding R regrows once" {
  set_time_limit(2m)
  tab = open_tab("/")
  before = letters(tab)
  hold(tab, "r", 300)
  expect letters(tab) != before
  tab.click("Undo")
  expect letters(tab) == before and tab.is_disabled("Undo")
}

test "holding S starts the choir, which goes on singing" {
  tab = open_tab("/")
  hold(tab, "s", 3)
  expect tab.is_visible("Stop")
}

test "every key that regrows, sings or locks acts once for each press" {
  set_time_limit(2m)
  (control, key) = each(
    ("Regrow", "r"),
    ("Regrow", "enter"),
    ("Sing", "s"),
    ("Sing", "enter"),
    ("Lock bar 2", "enter"),
    ("Lock bar 2", "space"),
    ("Note 1, Light", "enter"),
    ("Note 1, Light", "space"),
    ("Lock", "enter"),
  )
  tab = open_tab("/")
  tab.press_in("Note 1, Light", "right")
  tab.press("left")
  tab.focus(control)
  for _ in 0..2 {
    before = showing(tab)
    tab.key_down(key)
    pressed = showing(tab)
    tab.key_repeat(key)
    tab.key_up(key)
    expect pressed != before and showing(tab) == pressed
  }
}

fn showing(tab: BrowserTab) -> (List<Text>, List<Text>, Bool) {
  (letters(tab), locked_letters(tab), tab.is_visible("Stop"))
}

test "the keys for Undo, Redo and moving a note repeat" {
  tab = open_tab("/")
  for _ in 0..3 { tab.press("r") }
  tab.key_down("ctrl")
  hold(tab, "z", 2)
  expect tab.is_disabled("Undo")
  tab.key_down("shift")
  hold(tab, "z", 2)
  expect tab.is_disabled("Redo")
  tab.key_up("shift")
  hold(tab, "z", 2)
  tab.key_up("ctrl")

  tab.focus("Note 1, Light")
  hold(tab, "up", 2)
  expect locked_letters(tab) == ["B"]
}

fn type_on(tab: BrowserTab, field: Str, keys: Str) {
  tab.press_in(field, "ctrl+end")
  for key in keys.chars {
    tab.press(if key == ' ' { "space" } else { "{key}" })
  }
}

test "Ctrl+Z in the verse brings back the tune with the words, and Ctrl+Shift+Z the later one" {
  set_time_limit(2m)
  tab = open_tab("/")
  words = tab.value("Verse")
  type_on(tab, "Verse", " la la")
  longer = saved_notes(tab)
  tab.press("ctrl+z")
  expect tab.value("Verse") == words and letters(tab).join(" ") == opening_letters
  expect tab.is_disabled("Undo") and tab.is_focused("Verse")
  tab.press("ctrl+shift+z")
  expect tab.value("Verse") == "{words} la la" and saved_notes(tab) == longer
}

test "Ctrl+Z in the title takes back the song's last change, and the focus stays there" {
  set_time_limit(2m)
  tab = open_tab("/")
  words = tab.value("Verse")
  type_on(tab, "Verse", " la")
  tab.click("2 singers")
  tab.press_in("Title", "ctrl+z")
  expect tab.attribute("3 singers", "aria-pressed") == "true"
  expect tab.value("Verse") == "{words} la" and tab.is_focused("Title")
  tab.press("ctrl+z")
  expect tab.value("Verse") == words and letters(tab).join(" ") == opening_letters
  expect tab.is_focused("Title")
}

test "with nothing to undo or redo, the keys leave even a space that was just typed" {
  set_time_limit(2m)
  tab = open_tab("/")
  words = tab.value("Verse")
  type_on(tab, "Verse", " ")
  for key in ["ctrl+z", "ctrl+shift+z"] { tab.press(key) }
  expect tab.value("Verse") == "{words} "
}

test "after Ctrl+Z in the verse, typing goes on where the change was" {
  set_time_limit(2m)
  tab = open_tab("/")
  tab.press_in("Verse", "ctrl+home")
  for key in ["end", "space", "o", "h", "ctrl+z", "!"] { tab.press(key) }
  expect tab.value("Verse").lines()[0] == "*Light the *lan-tern, *close the *door,!"
}

const fields: List<Text> = ["Verse", "Title", "Name of singer 1"]

// All that Undo or Redo could change.
fn state(tab: BrowserTab) -> (List<Text>, List<Text>, Text?, Bool, Bool) {
  (
    fields.map(field => tab.value(field)),
    tab.texts(css("#engraving text, .offer")),
    tab.stored(:local, "song"),
    tab.is_disabled("Undo"),
    tab.is_disabled("Redo"),
  )
}

// With this, two tabs that make the same changes grow the same tunes.
data OneSeed {}

OneSeed is Random {
  fn below(self, _n: Int) -> Int { 0 }
  fn bytes(self, n: Int) -> List<u8> { List.filled(n, u8(0)) }
}

test "after any changes, a key for Undo or Redo in any field does just what its button does"
    with Random = OneSeed {} {
  set_time_limit(3m)
  var rng = random.new(each(0..4))
  (by_key, by_button) = (open_tab("/", browser: "key"), open_tab("/", browser: "button"))
  for _ in 0..24 {
    field = fields[rng.below(fields.size)]
    match rng.below(6) {
      0 | 1 => {
        typed = [" la la", "s", " "][rng.below(3)]
        for tab in [by_key, by_button] { type_on(tab, field, typed) }
      }
      2 => {
        control = ["2 singers", "Mixed", "Lock bar 7", "Regrow"][rng.below(4)]
        for tab in [by_key, by_button] { tab.click(control) }
      }
      else => {
        (button, key) = [
          ("Undo", "ctrl+z"),
          ("Undo", "meta+z"),
          ("Redo", "ctrl+shift+z"),
          ("Redo", "ctrl+y"),
        ][rng.below(4)]
        by_key.press_in(field, key)
        expect by_key.is_focused(field)
        by_button.focus(field)
        if by_button.is_enabled(button) { by_button.click(button) }
      }
    }

    expect state(by_key) == state(by_button)
  }
}
