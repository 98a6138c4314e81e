import test_tabs { BrowserTab, css, open_tab, wait }
import ./page_helpers { FakeSpeakers, head_of, letters, spot }

with test_tabs, Speakers = FakeSpeakers {}

// At this tempo a bar lasts two seconds.
fn start_singing() -> BrowserTab {
  tab = open_tab("/")
  tab.set_frame_rate(10)
  tab.type("Tempo", "120")
  tab.click("Sing")
  tab
}

// The fake's clock may not catch up until a wait has ended, so this then allows one more frame.
fn listen(time: Duration) {
  wait(time - 100ms)
  wait(100ms)
}

fn words(tab: BrowserTab) -> List<Text> { tab.texts(css(".word")) }

test "the singers come in two bars apart, and go round again" {
  tab = start_singing()
  listen(300ms)
  expect words(tab) == ["Light", "in 2 bars", "in 4 bars"]
  listen(6s)
  expect words(tab) == ["on", "close", "get ready…"]
  listen(10s)
  expect words(tab) == ["Light", "Ev-", "Round"]
  expect tab.texts(css(".syllable:has(.singer-2)")) == ["Round"]
  expect spot(tab, ".singer-1 .glow") == head_of(tab, 21)
  expect 0.75 < spot(tab, ".singer-1 .hand", attribute: "d").turn < 0.78
}

test "the singers are still going round after the recording would have ended" {
  tab = open_tab("/")
  tab.set_frame_rate(10)
  tab.click("Sing")
  listen(50s)
  expect words(tab) == ["sing", "the", "the"]
}

test "a singer's name stands by their words, and the speakers are told their voice" {
  tab = start_singing()
  listen(8300ms)
  tab.click("Singer 3")
  tab.type("Name of singer 3", "Dad")
  tab.click("Deep for singer 3")
  listen(100ms)
  expect tab.texts(css(".singer-2 > .name, .singer-2 > .word")) == ["Dad", "Light"]
  expect tab.count(css(".name")) == 1
  sung = Speakers.sing.calls.last() else panic("nothing is sung")
  expect sung.args.tune.dials.voice(2).octave == :lower
}

test "after Stop, the round starts from the top" {
  tab = start_singing()
  listen(3s)
  tab.click("Stop")
  expect words(tab).is_empty()
  tab.click("Sing")
  listen(300ms)
  expect words(tab)[0] == "Light"
}

test "regrowing or muting a singer doesn't lose the place" {
  tab = start_singing()
  listen(1s)
  tab.click("Regrow")
  tab.click("Hear singer 2")
  listen(3300ms)
  expect words(tab)[..2] == ["Leave", "Light"]
  expect tab.count(css(".silent")) == 1 and tab.count(css(".singer-1.silent")) == 1

  // What's sung is what the score now shows.
  sung = Speakers.sing.calls.last() else panic("nothing is sung")
  tune = sung.args.tune
  expect tune.notes.map(note => tune.dials.key.letter(note.pitch)) == letters(tab)
  expect sung.args.muted == [1]
}

test "the singing stops when the search gives up" {
  tab = start_singing()
  tab.click("Lock bar 7")
  tab.type("Highest note", "70")
  listen(1s)
  expect tab.is_disabled("Sing") and words(tab).is_empty()
  tab.click("Undo")
  expect tab.is_enabled("Sing")
}

test "a note is hummed when it's picked or moved" {
  tab = open_tab("/")
  tab.click("Note 22, Ev")
  tab.click("Lower")
  expect Speakers.hum.calls.map(call => call.args.hummed) == [74, 73]
}

test "the page says so if the sound won't start" {
  tab = start_singing()
  Speakers.progress.answer_next(:broken)
  listen(1s)
  expect tab.is_visible("This browser wouldn't start the sound.") and tab.is_enabled("Sing")
}

test "opening another song stops the singing" {
  tab = start_singing()
  tab.click("Examples")
  tab.click("Moon Song")
  expect tab.is_enabled("Sing")
}
