import random
import test_tabs { BrowserTab, css, open_blank_tab, open_tab, role, wait }
import ../page_helpers { letters }

with test_tabs

fn keep(tab: BrowserTab) {
  tab.click("Keep")
  tab.click("Add to the songbook")
}

fn titles(tab: BrowserTab) -> List<Text> { tab.texts(css(".cover-title")) }

test "a kept round opens as it was, and keeping it twice adds it once" {
  tab = open_tab("/")
  kept = letters(tab)
  keep(tab)
  keep(tab)
  tab.click("Regrow")
  tab.reload()
  expect titles(tab) == ["Light the Lantern"] and letters(tab) != kept
  tab.click("Open Light the Lantern")
  expect letters(tab) == kept
}

test "two tabs add to the same songbook" {
  (one, other) = (open_tab("/"), open_tab("/"))
  one.type("Title", "A")
  other.type("Title", "")
  keep(one)
  keep(other)
  expect titles(one) == ["Untitled", "A"] and one.value("Title") == "A"
}

test "a removed round can be put back" {
  tab = open_tab("/")
  keep(tab)
  tab.click("Remove Light the Lantern")
  expect titles(tab).is_empty()
  tab.click("Put it back")
  expect titles(tab) == ["Light the Lantern"]
}

test "a second add says that it's there already, and Put it back lasts ten seconds" {
  tab = open_tab("/")
  for is_again in [false, true] {
    keep(tab)
    expect tab.is_visible("It's in your songbook already.") == is_again
  }

  tab.click("Remove Light the Lantern")
  wait(9s)
  expect tab.is_visible("Put it back")
  wait(2s)
  expect not tab.is_visible("Put it back") and titles(tab).is_empty()
}

test "a stored round that has a verse but no notes is listed as unreadable" {
  tab = open_blank_tab()
  tab.store(:local, "songbook", `[{"title":"Old","verse":"*Oh my","dials":{},"notes":[]}]`)
  tab.visit("/")
  expect tab.is_visible("“Old” can't be read.") and titles(tab).is_empty()
}

test "the page doesn't say that a round is kept when there's no room for it" {
  tab = open_tab("/")
  is_full = each(false, true)
  tab.set_storage_full(is_full)
  keep(tab)
  expect tab.is_visible("It's in your songbook.") == not is_full
}

test "opening a friend's link puts your own round in the songbook" {
  tab = open_tab("/")
  tab.type("Title", "Mine")
  opened = open_tab("/#round={saved.to_code(song.examples[1].song())}")
  expect opened.value("Title") == "Pancake Morning" and titles(opened) == ["Mine"]
}

test "looking at an example doesn't cost you your own round" {
  tab = open_tab("/")
  tab.type("Title", "Mine")
  tab.click("Examples")
  tab.click("Moon Song")
  tab.reload()
  expect titles(tab) == ["Mine"]
}

test "a double click acts on one round, though the shelf shifts under it" {
  tab = open_tab("/")
  for title in ["A", "B"] {
    tab.type("Title", title)
    keep(tab)
  }

  tab.type("Title", "C")
  tab.double_click("Open B")
  expect tab.value("Title") == "B"
  wait(1s)
  tab.double_click("Remove C")
  expect titles(tab) == ["B", "A"]
}

type Move = make | example | songbook | link | reload | reopen

test "whatever is opened in whichever tab, no round that was made is lost" {
  set_time_limit(3m)
  var tabs = [open_tab("/"), open_tab("/")], made = List<Text>()
  var rng = random.new(each(0..4))
  for step in 0..16 {
    edit tab = tabs[rng.below(2)]
    move: Move = if step % 3 == 0 { :make } else { Move.all[rng.below(Move.all.size)] }
    match move {
      :make => {
        // Renaming a round is meant to replace it.
        replaced = tab.value("Title")
        made.retain(title => title != replaced)
        tab.type("Title", "{step}")
        made.push("{step}")
      }
      :example => {
        tab.click("Examples")
        tab.click(role(:menuitem, "Moon Song"))
      }
      :songbook => if not titles(tab).is_empty() { tab.click(css("li:last-child .cover")) }
      :link => tab.visit("/#round={saved.to_code(song.examples[1].song())}")
      :reload => tab.reload()
      :reopen => {
        tab.close()
        tab = open_tab("/")
      }
    }
  }

  for tab in tabs { tab.close() }
  next_visit = open_tab("/")
  expect made.all(title => next_visit.value("Title") == title or titles(next_visit).has(title))

  // The examples are always to hand, so they don't clutter the songbook.
  expect titles(next_visit).all(title => title.to_int() is not none)
}
