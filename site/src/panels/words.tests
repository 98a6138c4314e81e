import random
import test_tabs { BrowserTab, css, open_tab, role }
import ../page_helpers {
  letters, lock_all_bars, locked_letters, open_with_verse, paste_verse, rain, saved_notes,
}

with test_tabs

test "a typed verse goes round the score, with a note for each syllable" {
  tab = open_tab("/")
  tab.type("Title", "Tea")
  tab.type("Verse", "*Pour the *tea\nfor *you and *Gran-ny")
  expect tab.texts(css(".title")) == ["Tea"]
  expect tab.texts(css(".lyric")) == ["Pour", "the", "tea", "for", "you", "and", "Gran-", "ny"]
  expect tab.texts(css(".lyric.stressed")) == ["Pour", "tea", "you", "Gran-"]
  expect tab.count(css(".note")) == 8
  expect tab.texts(css(".tally")) == ["8 syllables in 2 bars"]
}

test "tapping a syllable stresses it, and tapping again brings the tune back" {
  tab = open_tab("/")
  tab.type("Verse", "*Pour the *tea")
  tune = tab.texts(css(".note"))
  tab.click(role(:button, "the"))
  expect tab.value("Verse") == "*Pour *the *tea"
  expect tab.texts(css(".tally")) == ["3 syllables in 2 bars"]
  tab.click(role(:button, "the"))
  expect tab.value("Verse") == "*Pour the *tea" and tab.texts(css(".note")) == tune
}

test "a verse with nothing to sing gets advice, and leaves the score alone" {
  tab = open_tab("/")
  tab.type("Verse", "- *")
  expect tab.has_text(role(:alert), "Type a few words to sing.")
  expect tab.count(css(".note")) == 28
  tab.type("Verse", "Oh")
  expect tab.count(css(".alert")) == 0 and tab.texts(css(".tally")) == ["1 syllable in 1 bar"]
}

test "one Undo takes back a whole burst of typing, and Redo restores it" {
  tab = open_tab("/")
  (words, tune) = (tab.value("Verse"), tab.texts(css(".note")))
  tab.type("Verse", "*Pour the *tea")
  tab.click("Undo")
  expect tab.value("Verse") == words and tab.texts(css(".note")) == tune
  expect tab.is_disabled("Undo")
  tab.click("Redo")
  expect tab.value("Verse") == "*Pour the *tea" and tab.is_disabled("Redo")
}

test "Undo brings back a new verse that was typed over" {
  tab = open_tab("/")
  tab.type("Verse", "*Pour the *tea")
  tab.type("Verse", "x")
  tab.click("Undo")
  expect tab.value("Verse") == "*Pour the *tea"
}

type Slip = type_over | paste_over | wipe | come_back_and_add

test "one Undo takes back any slip in the verse, and leaves the words and tune from before it" {
  set_time_limit(3m)
  tab = open_tab("/")
  tab.type("Verse", "*Pour the *tea")
  tune = tab.texts(css(".note"))
  slip = each(Slip.type_over, Slip.paste_over, Slip.wipe, Slip.come_back_and_add)
  if slip != :come_back_and_add { tab.press("ctrl+a") }
  match slip {
    :type_over => tab.press("x")
    :paste_over => tab.paste("Verse", "a much long-er thing")
    :wipe => tab.press("backspace")
    :come_back_and_add => {
      tab.click("Hear singer 2")
      press_at(tab, 0, ["space", "o"])
    }
  }

  tab.press("h")
  tab.click("Undo")
  expect tab.value("Verse") == "*Pour the *tea" and tab.texts(css(".note")) == tune
}

test "an example replaces the song, even over a mistake" {
  tab = open_tab("/")
  tab.type("Verse", "-")
  tab.click("Examples")
  tab.click("Moon Song")
  expect tab.value("Title") == "Moon Song"
  expect tab.texts(css(".tally")) == ["22 syllables in 12 bars"]
}

// Presses keys in the verse's field, starting this many characters from its end.
fn press_at(tab: BrowserTab, from_end: Int, keys: [Str]) {
  tab.press_in("Verse", "end")
  for _ in 0..from_end { tab.press("left") }
  for key in keys { tab.press(key) }
}

fn is_locked(tab: BrowserTab, note: Str) -> Bool {
  (tab.attribute(note, "aria-valuetext") else "").ends_with("locked")
}

fn tea_with_a_lock() -> BrowserTab {
  tab = open_tab("/")
  tab.type("Verse", "*Pour a *tee now")
  tab.press_in("Note 3, tee", "enter")
  tab
}

test "a respelled syllable keeps its lock when the one before it is then deleted" {
  tab = tea_with_a_lock()
  press_at(tab, 4, ["backspace", "a"])
  press_at(tab, 8, ["backspace", "backspace"])
  expect tab.value("Verse") == "*Pour *tea now" and is_locked(tab, "Note 2, tea")
}

test "a respelled syllable keeps its lock when a word is then typed in front of it" {
  tab = tea_with_a_lock()
  press_at(tab, 4, ["backspace", "a"])
  press_at(tab, 8, ["h", "o", "t", "space"])
  expect tab.value("Verse") == "*Pour a hot *tea now"
  expect is_locked(tab, "Note 4, tea") and not is_locked(tab, "Note 3, hot")
}

test "a deleted syllable's lock waits for it while another word is mended" {
  tab = tea_with_a_lock()
  press_at(tab, 4, ["backspace"; 3])
  expect tab.count(css(".note.locked")) == 0
  press_at(tab, 8, ["s"])
  press_at(tab, 4, ["t", "e", "a"])
  expect tab.value("Verse") == "*Pours a *tea now" and is_locked(tab, "Note 3, tea")
}

test "a respelled syllable keeps its lock while another lock is waiting" {
  tab = tea_with_a_lock()
  tab.press_in("Note 4, now", "enter")
  press_at(tab, 0, ["backspace"; 3])
  press_at(tab, 1, ["backspace", "a"])
  press_at(tab, 5, ["backspace"; 2])
  expect tab.value("Verse") == "*Pour *tea " and is_locked(tab, "Note 2, tea")
}

test "deleting the first of two like words keeps the lock on the second" {
  tab = open_tab("/")
  tab.type("Verse", "Row Row on")
  tab.press_in("Note 2, Row", "enter")
  press_at(tab, 6, ["backspace"; 4])
  expect tab.value("Verse") == "Row on" and is_locked(tab, "Note 1, Row")
}

test "a lock stays on its own word, wherever the same word is typed or deleted" {
  set_time_limit(3m)
  tab = open_tab("/")
  tab.type("Verse", "o o o o o ")
  for note in [2, 4] { tab.press_in("Note {note}, o", "enter") }

  var locks: List<Bool> = [false, true, false, true, false], rng = random.new(1)
  for _ in 0..24 {
    at = rng.below(locks.size + 1)
    from_end = 2 * (locks.size - at)
    if locks.get(at) == false {
      is_forward = rng.below(2) == 0
      if is_forward {
        press_at(tab, from_end, ["delete"; 2])
      } else {
        press_at(tab, from_end - 2, ["backspace"; 2])
      }

      _ = locks.remove(at)
    } else {
      press_at(tab, from_end, ["o", "space"])
      locks.insert(at, false)
    }

    expect List.filled_by(locks.size, i => is_locked(tab, "Note {i + 1}, o")) == locks
  }
}

test "the caret is found among accents and emoji" {
  tab = open_tab("/")
  tab.type("Verse", "é🎵 é é")
  tab.press_in("Note 3, é", "enter")
  press_at(tab, 1, ["backspace"; 2])
  expect tab.value("Verse") == "é🎵 é" and is_locked(tab, "Note 2, é")
}

test "new words of the same shape leave a locked tune as it was, and are one step for Undo" {
  set_time_limit(2m)
  tab = open_tab("/")
  lock_all_bars(tab)
  (words, tune, notes) = (tab.value("Verse"), letters(tab), saved_notes(tab))
  if each(false, true) { paste_verse(tab, rain) } else { tab.type("Verse", rain) }

  expect tab.value("Verse") == rain and tab.texts(css(".lyric"))[4..7] == ["on", "our", "roof"]
  expect locked_letters(tab) == tune and tune.size == 28 and saved_notes(tab) == notes
  tab.click("Undo")
  expect tab.value("Verse") == words and locked_letters(tab) == tune
}

test "new words of the same shape keep the whole tune when only some bars are locked" {
  set_time_limit(2m)
  tab = open_tab("/")
  for bar in [1, 3, 6] { tab.click("Lock bar {bar}") }
  (tune, notes) = (letters(tab), saved_notes(tab))
  tab.type("Verse", rain)
  expect letters(tab) == tune and saved_notes(tab) == notes
  expect locked_letters(tab).join(" ") == "F♯ D E D F♯ G A B A G A"

  lyrics = tab.texts(css(".lyric"))
  locked = List.filled_by(28, i => i).filter(i => notes[i].is_locked())
  expect locked.map(i => lyrics[i]).join(" ") == "Rain is fall- ing Gran- ny calls it drip a- gain"
}

test "a dash between two syllables gives each its own note" {
  tab = open_with_verse("*Stars in the *sky—the *moon is *high")
  expect tab.texts(css(".lyric")) == ["Stars", "in", "the", "sky—", "the", "moon", "is", "high"]
  expect tab.texts(css(".lyric.stressed")) == ["Stars", "sky—", "moon", "high"]
  expect letters(tab).size == 8
}

test "pasting a verse over the one just typed moves no lock, though only one syllable differs" {
  tab = open_tab("/")
  tab.type("Verse", "a b c")
  tab.press_in("Note 2, b", "enter")
  tab.type("Verse", "w x y z")
  notes = saved_notes(tab)
  tab.press("ctrl+a")
  tab.paste("Verse", each("b x y z", "w x b z", "w x y b"))
  expect is_locked(tab, "Note 2, x") and saved_notes(tab) == notes
}
