import test_tabs { BrowserTab, css, open_tab, wait }
import ../page_helpers { FakeSpeakers, nth, open_with_dad, roster, score_file, texts_in }
import ../singing/speakers { Speakers }

with test_tabs, Speakers = FakeSpeakers {}

test "the singers are listed once one has a name or a voice" {
  tab = open_tab("/")
  tab.type("Name of singer 1", "  ")
  expect roster(tab).is_empty()
  tab.click("Singer 3")
  tab.click("Deep for singer 3")
  expect roster(tab) == ["1 Singer 1 from F♯4", "2 Singer 2 from F♯4", "3 Singer 3 from F♯3"]
  tab.click("2 singers")
  expect roster(tab).is_empty()
  tab.type("Name of singer 2", "Jo")
  expect roster(tab) == ["1 Singer 1 from F♯4", "2 Jo from F♯4"]
}

test "while the search is stuck, the first note is listed only if it's locked" {
  tab = open_with_dad()
  tab.click("Higher for singer 3")
  expect roster(tab)[2] == "3 Dad"
  for control in ["Undo", "Lock bar 1", "Higher for singer 3"] { tab.click(control) }
  expect roster(tab)[2] == "3 Dad from F♯5"
}

test "the printout and the downloaded score list the singers, with a name as it was typed" {
  set_time_limit(2m)
  tab = open_with_dad()
  tab.type("Name of singer 3", "<Jo & Al>")
  expect texts_in(score_file(tab)).last_items(9).join("|")
    == "1|Singer 1|from F♯4|2|Singer 2|from F♯4|3|&lt;Jo &amp; Al&gt;|from F♯3"

  tab.set_printing(true)
  expect roster(tab) == ["1 Singer 1 from F♯4", "2 Singer 2 from F♯4", "3 <Jo & Al> from F♯3"]
}

fn expect_apart(tab: BrowserTab, selectors: [Text]) {
  boxes = selectors.map(selector => tab.bounding_box(css(selector)))
  for i, a in boxes {
    for b in boxes[..i] {
      expect a.x >= b.x + b.width
        or b.x >= a.x + a.width
        or a.y >= b.y + b.height
        or b.y >= a.y + a.height
    }
  }
}

test "nothing overlaps with four long names, even on a phone" {
  set_time_limit(3m)
  tab = open_tab("/")
  tab.set_frame_rate(2)
  for control in ["4 singers", "1 bar apart"] { tab.click(control) }
  for singer in 1..=4 {
    tab.click("Singer {singer}")
    tab.paste("Name of singer {singer}", "W".repeat(12))
  }

  for control in ["Deep for singer 4", "Sing"] { tab.click(control) }
  for _ in 0..2 { wait(7s) }
  expect tab.count(css(".waiting")) == 0
  for width in [340, 1180] {
    tab.resize(width, 700)
    expect not tab.overflows_horizontally(css("html, .stage, .roster, .right"))
    expect_apart(tab, [".wheel", ".below"] + List.filled_by(4, i => ".roster {nth("li", i)}"))
    expect_apart(tab, [0, 1, 2, 3].flat_map(i => [".singer-{i} > .name", ".singer-{i} > .word"]))
    hub = tab.bounding_box(css(".hub"))
    top = tab.bounding_box(css(".singer-0 > .name"))
    radius = hub.width / 2.0
    expect (top.x + top.width - hub.x - radius).hypot(top.y - hub.y - radius) < radius
  }
}
