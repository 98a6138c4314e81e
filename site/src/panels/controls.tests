import test_tabs { BrowserTab, css, open_tab, role }
import ../helpers { opening_tune }
import ../page_helpers {
  drag_highest, head_of, letters, nth, point_at_highest, red_bars, report, saved_notes, spot,
  thumb_x,
}

with test_tabs

fn shared_range(tab: BrowserTab) -> List<Text> { tab.texts(css(`[aria-label="Singers"] output`)) }

test "a hint shows when two singers would be on the same words" {
  tab = open_tab("/")
  for control in ["4 singers", "3 bars apart"] { tab.click(control) }
  expect tab.count(css(".doubled")) == 0
  tab.click("4 bars apart")
  expect tab.count(css(".doubled")) == 1
}

test "a narrow range holds the tune in, and Undo moves the slider back" {
  tab = open_tab("/")
  tab.type("Highest note", "66")
  expect shared_range(tab) == ["C4–F♯4"]
  expect letters(tab).size == 28 and letters(tab).all(it => it is "C♯" | "D" | "E" | "F♯")
  tab.click("Undo")
  expect tab.value("Highest note") == "74"
  tab.click("Deep")
  expect shared_range(tab) == ["A2–D4"] and tab.value("Lowest note") == "45"
}

test "turning a dial back brings the tune back" {
  tab = open_tab("/")
  before = letters(tab)
  tab.type("Leaps", "4")
  expect letters(tab) != before
  tab.type("Leaps", "1")
  expect letters(tab) == before and tab.is_disabled("Undo")
}

test "a tune that was grown for a new range stays when that range is widened" {
  tab = open_tab("/")
  first = letters(tab)
  tab.click("Deep")
  deep = letters(tab)
  tab.type("Highest note", "66")
  expect shared_range(tab) == ["A2–F♯4"] and letters(tab) == deep and deep != first
  tab.click("Undo")
  expect letters(tab) == first and tab.is_disabled("Undo")
}

test "a tune that was grown without thirds stays when more intervals are allowed" {
  tab = open_tab("/")
  tab.click("Thirds")
  bare = letters(tab)
  tab.click("Seconds")
  tab.click("Thirds")
  expect letters(tab) == bare
}

test "a range brings its tune back if the slider was let go there, but not if it only passed" {
  tab = open_tab("/")
  is_let_go = each(false, true)
  point_at_highest(tab, 74)
  tab.pointer_down()
  point_at_highest(tab, 71)
  wider = letters(tab)
  expect tab.value("Highest note") == "71"
  if is_let_go {
    tab.pointer_up()
    tab.pointer_down()
  }

  point_at_highest(tab, 66)
  tab.pointer_up()
  narrow = letters(tab)
  tab.type("Highest note", "71")
  expect narrow != wider and letters(tab) == if is_let_go { wider } else { narrow }
}

test "a drag that dips too low on its way keeps the tune that fits where it ends" {
  set_time_limit(2m)
  tab = open_tab("/")
  first = letters(tab)
  drag_highest(tab, [74, 66, 76])
  expect shared_range(tab) == ["C4–E5"] and letters(tab) == first
  expect saved_notes(tab) == opening_tune().notes
  tab.click("Undo")
  expect shared_range(tab) == ["C4–D5"] and letters(tab) == first
}

test "a drag brings back an old resting place's tune only if it ends there" {
  set_time_limit(2m)
  tab = open_tab("/")
  first = letters(tab)
  drag_highest(tab, [74, 66])
  narrow = letters(tab)
  expect narrow != first

  end = each(77, 74)
  drag_highest(tab, List.filled_by(end - 65, i => 66 + i))
  expect tab.value("Highest note") == "{end}"
  expect letters(tab) == if end == 74 { first } else { narrow }
  tab.click("Undo")
  expect shared_range(tab)[0] == if end == 74 { "C4–F♯4" } else { "C4–D5" }
  expect letters(tab) == if end == 74 { narrow } else { first }
}

test "the score follows a drag, and one that ends where it began leaves Undo and Redo alone" {
  set_time_limit(2m)
  tab = open_tab("/")
  first = letters(tab)
  for control in ["Regrow", "Undo"] { tab.click(control) }
  point_at_highest(tab, 74)
  tab.pointer_down()
  point_at_highest(tab, 66)
  expect shared_range(tab) == ["C4–F♯4"]
  expect letters(tab).size == 28 and letters(tab).all(it => it is "C♯" | "D" | "E" | "F♯")
  point_at_highest(tab, 74)
  tab.pointer_up()
  expect letters(tab) == first and tab.is_disabled("Undo") and not tab.is_disabled("Redo")
}

test "letting go keeps and saves what the drag showed, even against the other thumb" {
  set_time_limit(2m)
  tab = open_tab("/")
  (pointed, reached) = each((66, "66"), (50, "60"))
  point_at_highest(tab, 74)
  tab.pointer_down()
  for highest in [70, pointed + 1, pointed] { point_at_highest(tab, highest) }
  shown = letters(tab)
  tab.pointer_up()
  tab.reload()
  expect tab.value("Highest note") == reached and letters(tab) == shown
}

test "a finger's drag is saved, whether it's lifted or interrupted" {
  set_time_limit(2m)
  tab = open_tab("/")
  slider = role(:group, "Range")
  box = tab.bounding_box(slider)
  tab.finger_down(slider, thumb_x(74, box.width), box.height / 2.0)
  tab.finger_move(slider, thumb_x(66, box.width), box.height / 2.0)
  if each(false, true) { tab.cancel_touch() } else { tab.finger_up() }
  tab.reload()
  expect tab.value("Highest note") == "66"
}

test "a key in the middle of a drag leaves no step at a range that was only passed" {
  set_time_limit(2m)
  tab = open_tab("/")
  tab.click("Regrow")
  regrown = letters(tab)
  key = each("r", "ctrl+z")
  point_at_highest(tab, 74)
  tab.pointer_down()
  point_at_highest(tab, 66)
  tab.press(key)
  point_at_highest(tab, 76)
  tab.pointer_up()
  expect tab.value("Highest note") == "76"
  for _ in 0..if key == "r" { 2 } else { 1 } {
    tab.click("Undo")
    expect tab.value("Highest note") == "74"
  }

  expect letters(tab) == regrown
}

test "when turning back replaces a tune that still fits, Undo brings that one back" {
  tab = open_tab("/")
  first = letters(tab)
  tab.type("Highest note", "66")
  narrow = letters(tab)
  tab.type("Highest note", "74")
  expect letters(tab) == first
  tab.click("Undo")
  expect letters(tab) == narrow and tab.value("Highest note") == "66"
}

test "two settings can be compared back and forth" {
  tab = open_tab("/")
  tab.click("3/4")
  waltz = letters(tab)
  tab.click("4/4")
  tab.click("3/4")
  expect letters(tab) == waltz
}

test "the key, the time and the tempo reach the score" {
  tab = open_tab("/")
  tab.type("Home note", "B♭")
  tab.type("Scale", "pentatonic")
  tab.click("3/4")
  tab.type("Tempo", "80")
  expect tab.texts(css(".legend"))[1] == "B♭ pentatonic · 3/4 · ♩ = 80"
  expect letters(tab).size == 28 and letters(tab).all(it => it is "B♭" | "C" | "D" | "F" | "G")
  expect tab.count(css(".bar-number")) == 16
}

test "the Key dial has twelve home notes, two of which have other names in minor" {
  tab = open_tab("/")
  homes = css(`[aria-label="Home note"] option`)
  expect tab.texts(homes).join(" ") == "C D♭ D E♭ E F F♯ G A♭ A B♭ B"
  tab.type("Home note", "A♭")
  expect tab.texts(css(".legend"))[1].starts_with("A♭ major")
  tab.type("Scale", "minor")
  expect tab.texts(homes).join(" ") == "C C♯ D E♭ E F F♯ G G♯ A B♭ B"
  expect tab.texts(css(".legend"))[1].starts_with("G♯ minor")
  expect letters(tab).size == 28
    and letters(tab).all(it => it is "G♯" | "A♯" | "B" | "C♯" | "D♯" | "E" | "F♯")
}

test "with no bounce, the notes are drawn a quarter note apart" {
  tab = open_tab("/")
  tab.type("Bounce", "0")
  expect List.filled_by(9, i => (head_of(tab, i).turn * 32.0).floor())
    == [0.0, 1.0, 2.0, 3.0, 4.0, 5.0, 6.0, 8.0, 9.0]
}

test "with only unisons allowed, every line has the same notes on its strong beats" {
  tab = open_tab("/")
  for interval in ["Thirds", "Fourths", "Fifths", "Sixths"] { tab.click(interval) }
  tune = letters(tab)
  for i in [0, 2, 4, 6] {
    expect [tune[i + 7], tune[i + 14], tune[i + 21]] == [tune[i]; 3]
  }
}

test "with nothing allowed the search gives up, and recovers when something is" {
  tab = open_tab("/")
  for interval in ["Unisons", "Thirds", "Fourths", "Fifths", "Sixths"] { tab.click(interval) }
  expect report(tab)
    .starts_with("The search gave up at all 8 bars. No notes were found that agree.")
  expect red_bars(tab).size == 8 and letters(tab).is_empty()
  tab.click("Unisons")
  expect report(tab).starts_with("The parts agree") and red_bars(tab).is_empty()
}

test "locks that leave the other notes no room are named, with their bars" {
  tab = open_tab("/")
  for control in ["Lock bar 1", "Lock bar 5", "2 singers"] { tab.click(control) }
  for interval in ["Unisons", "Fourths", "Fifths", "Sixths"] { tab.click(interval) }
  expect report(tab)
    == "The search gave up at bars 1 and 5. Your locks are kept. "
      + "Nothing was found to go with “Light” and “Round” in bars 1 and 5. "
      + "Free a lock there, widen the range or allow more intervals."
}
