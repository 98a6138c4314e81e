import test_tabs { BrowserTab, css, open_tab, role }
import ../helpers { opening_tune }
import ../page_helpers { drag_highest, letters, point_at_highest, saved_notes, thumb_x }

with test_tabs

fn shared_range(tab: BrowserTab) -> List<Text> { tab.texts(css(`[aria-label="Singers"] output`)) }

test "a narrow range holds the tune in, and Undo moves the slider back" {
  tab = open_tab("/")
  tab.type("Highest note", "66")
  expect shared_range(tab) == ["C4–F♯4"]
  expect letters(tab).size == 28 and letters(tab).all(it => it is "C♯" | "D" | "E" | "F♯")
  tab.click("Undo")
  expect tab.value("Highest note") == "74"
  tab.click("Deep")
  expect shared_range(tab) == ["A2–D4"] and tab.value("Lowest note") == "45"
}

test "a tune that was grown for a new range stays when that range is widened" {
  tab = open_tab("/")
  first = letters(tab)
  tab.click("Deep")
  deep = letters(tab)
  tab.type("Highest note", "66")
  expect shared_range(tab) == ["A2–F♯4"] and letters(tab) == deep and deep != first
  tab.click("Undo")
  expect letters(tab) == first and tab.is_disabled("Undo")
}

test "a range brings its tune back if the slider was let go there, but not if it only passed" {
  tab = open_tab("/")
  is_let_go = each(false, true)
  point_at_highest(tab, 74)
  tab.pointer_down()
  point_at_highest(tab, 71)
  wider = letters(tab)
  expect tab.value("Highest note") == "71"
  if is_let_go {
    tab.pointer_up()
    tab.pointer_down()
  }

  point_at_highest(tab, 66)
  tab.pointer_up()
  narrow = letters(tab)
  tab.type("Highest note", "71")
  expect narrow != wider and letters(tab) == if is_let_go { wider } else { narrow }
}

test "a drag that dips too low on its way keeps the tune that fits where it ends" {
  set_time_limit(2m)
  tab = open_tab("/")
  first = letters(tab)
  drag_highest(tab, [74, 66, 76])
  expect shared_range(tab) == ["C4–E5"] and letters(tab) == first
  expect saved_notes(tab) == opening_tune().notes
  tab.click("Undo")
  expect shared_range(tab) == ["C4–D5"] and letters(tab) == first
}

test "a drag brings back an old resting place's tune only if it ends there" {
  set_time_limit(2m)
  tab = open_tab("/")
  first = letters(tab)
  drag_highest(tab, [74, 66])
  narrow = letters(tab)
  expect narrow != first

  end = each(77, 74)
  drag_highest(tab, List.filled_by(end - 65, i => 66 + i))
  expect tab.value("Highest note") == "{end}"
  expect letters(tab) == if end == 74 { first } else { narrow }
  tab.click("Undo")
  expect shared_range(tab)[0] == if end == 74 { "C4–F♯4" } else { "C4–D5" }
  expect letters(tab) == if end == 74 { narrow } else { first }
}

test "the score follows a drag, and one that ends where it began leaves Undo and Redo alone" {
  set_time_limit(2m)
  tab = open_tab("/")
  first = letters(tab)
  for control in ["Regrow", "Undo"] { tab.click(control) }
  point_at_highest(tab, 74)
  tab.pointer_down()
  point_at_highest(tab, 66)
  expect shared_range(tab) == ["C4–F♯4"]
  expect letters(tab).size == 28 and letters(tab).all(it => it is "C♯" | "D" | "E" | "F♯")
  point_at_highest(tab, 74)
  tab.pointer_up()
  expect letters(tab) == first and tab.is_disabled("Undo") and not tab.is_disabled("Redo")
}

test "letting go keeps and saves what the drag showed, even against the other thumb" {
  set_time_limit(2m)
  tab = open_tab("/")
  (pointed, reached) = each((66, "66"), (50, "60"))
  point_at_highest(tab, 74)
  tab.pointer_down()
  for highest in [70, pointed + 1, pointed] { point_at_highest(tab, highest) }
  shown = letters(tab)
  tab.pointer_up()
  tab.reload()
  expect tab.value("Highest note") == reached and letters(tab) == shown
}

test "a finger's drag is saved, whether it's lifted or interrupted" {
  set_time_limit(2m)
  tab = open_tab("/")
  slider = role(:group, "Range")
  box = tab.bounding_box(slider)
  tab.finger_down(slider, thumb_x(74, box.width), box.height / 2.0)
  tab.finger_move(slider, thumb_x(66, box.width), box.height / 2.0)
  if each(false, true) { tab.cancel_touch() } else { tab.finger_up() }
  tab.reload()
  expect tab.value("Highest note") == "66"
}

test "a key in the middle of a drag leaves no step at a range that was only passed" {
  set_time_limit(2m)
  tab = open_tab("/")
  tab.click("Regrow")
  regrown = letters(tab)
  key = each("r", "ctrl+z")
  point_at_highest(tab, 74)
  tab.pointer_down()
  point_at_highest(tab, 66)
  tab.press(key)
  point_at_highest(tab, 76)
  tab.pointer_up()
  expect tab.value("Highest note") == "76"
  for _ in 0..if key == "r" { 2 } else { 1 } {
    tab.click("Undo")
    expect tab.value("Highest note") == "74"
  }

  expect letters(tab) == regrown
}

test "when turning back replaces a tune that still fits, Undo brings that one back" {
  tab = open_tab("/")
  first = letters(tab)
  tab.type("Highest note", "66")
  narrow = letters(tab)
  tab.type("Highest note", "74")
  expect letters(tab) == first
  tab.click("Undo")
  expect letters(tab) == narrow and tab.value("Highest note") == "66"
}
