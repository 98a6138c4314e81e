// What the page's tests share. These use the controls as a family would, and read the drawn score
// back with none of the page's own arithmetic.
import json
import math { tau }
import test_tabs { BrowserTab, css, open_tab, role }
import ./keeping/saved { Saved }
import ./music/draft { Draft, Note }
import ./music/pitch { Pitch }
import ./singing/speakers { Progress, Speakers }
import ./song { Song }

// `turn` is how far clockwise from the top something is, from 0 to 1.
pub data Spot { x: F64, y: F64, turn: F64, radius: F64 }

// The first or last point in an element's transform or path.
pub fn spot(
  tab: BrowserTab,
  selector: Str,
  attribute: Str = "transform",
  is_last: Bool = false,
) -> Spot {
  text = tab.attribute(css(selector), attribute) else panic("{selector} has no {attribute}")
  numbers =
    text.replace("(", " ").replace(")", " ").words().list().filter_map(word => word.to_float())
  at = if is_last { numbers.size - 2 } else { 0 }
  (x, y) = (numbers[at], numbers[at + 1])
  turn = x.atan2(-y) / tau
  Spot { x, y, turn: turn - turn.floor(), radius: x.hypot(y) }
}

pub fn nth(selector: Str, position: Int) -> Text {
  "{selector}:nth-child({position + 1} of {selector})"
}

pub fn head_of(tab: BrowserTab, note: Int) -> Spot {
  spot(tab, "#engraving {nth(".note", note)} .head")
}

// `x` and `y` are in the score's units, from its center.
pub fn click_at(tab: BrowserTab, x: F64, y: F64) {
  tab.point_at(css(".wheel"), x, y)
  tab.pointer_down()
  tab.pointer_up()
}

// It has the opening verse's shape and stresses, and shares "on" and "the" in other places.
pub const rain = """
  *Rain is *fall-ing *on our *roof
  *Gran-ny *calls it *wa-ter-*proof
  *Drip and *drop and *drip a-*gain
  *Fetch the *mop and *count to *ten
  """

pub fn paste_verse(tab: BrowserTab, words: Str) {
  tab.press_in("Verse", "ctrl+a")
  tab.paste("Verse", words)
}

pub fn open_with_verse(words: Str) -> BrowserTab {
  tab = open_tab("/")
  paste_verse(tab, words)
  tab
}

// Copies a link to the song, and opens it in a friend's browser.
pub fn send_link(tab: BrowserTab) -> BrowserTab {
  for control in ["Keep", "Copy a link"] { tab.click(control) }
  link = tab.copied() else panic("a link should be copied")
  open_tab(
    "/#{link.cut('#').1 else panic("the song should be in the fragment")}",
    browser: "friend",
  )
}

// Downloads the score, and returns what's in the file.
pub fn score_file(tab: BrowserTab) -> Text {
  for control in ["Keep", "Download the score"] { tab.click(control) }
  tab.downloads().last()?.text() else panic("it should be downloaded")
}

// What each of a score file's texts says, with any escapes as they're written.
pub fn texts_in(picture: Str) -> List<Text> {
  pieces = picture.split_text("</text>").list()
  pieces[..pieces.size - 1].map(piece => "{piece.cut_last('>').1 else ""}")
}

// The middle of a range's upper thumb, as it stands for this pitch. Each thumb is 16 pixels wide,
// and the 38 semitones lie between them.
pub fn thumb_x(highest: Int, width: F64) -> F64 { 24.0 + F64(highest - 43) / 38.0 * (width - 32.0) }

// `range` is a slider's label, which is "Range" for the shared one.
pub fn point_at_highest(tab: BrowserTab, highest: Int, range: Str = "Range") {
  slider = role(:group, range)
  box = tab.bounding_box(slider)
  tab.point_at(slider, thumb_x(highest, box.width), box.height / 2.0)
}

// Picks the upper thumb up at the first of these pitches, and lets it go at the last.
pub fn drag_highest(tab: BrowserTab, path: [Int], range: Str = "Range") {
  point_at_highest(tab, path[0], range: range)
  tab.pointer_down()
  for highest in path[1..] { point_at_highest(tab, highest, range: range) }
  tab.pointer_up()
}

pub fn letters(tab: BrowserTab) -> List<Text> { tab.texts(css("#engraving .note")) }

pub fn locked_letters(tab: BrowserTab) -> List<Text> { tab.texts(css("#engraving .note.locked")) }

// The song that the next visit would open.
pub fn saved_song(tab: BrowserTab) -> Song {
  json.decode<Saved>(tab.stored(:local, "song") else "").song() else panic("it should open")
}

// Its notes, with their exact pitches and times.
pub fn saved_notes(tab: BrowserTab) -> List<Note> { saved_song(tab).tune().notes }

pub fn report(tab: BrowserTab) -> Text { tab.texts(css(".report")).join("") }

pub const opening_letters = "F♯ D E D C♯ E F♯ F♯ G A B C♯ B A A B C♯ B A G A D B A G E E D"

// The opening song, whose third singer is Dad, with a deep voice.
pub fn open_with_dad() -> BrowserTab {
  tab = open_tab("/")
  tab.click("Singer 3")
  tab.type("Name of singer 3", "Dad")
  tab.click("Deep for singer 3")
  tab
}

pub fn lock_all_bars(tab: BrowserTab) {
  for bar in 1..=8 { tab.click("Lock bar {bar}") }
}

// What the Voices panel shows for its singer: their range, and then each button that's pressed.
pub fn voice(tab: BrowserTab) -> Text {
  tab.texts(css(`.voice output, .voice [aria-pressed="true"]`)).join(", ")
}

pub fn roster(tab: BrowserTab) -> List<Text> { tab.texts(css(".roster li")) }

// The key and the first note, as the middle of the score gives them.
pub fn key_and_start(tab: BrowserTab) -> Text {
  legend = tab.texts(css("#engraving .legend"))
  "{legend[1].cut_text(" · ").0}. {legend[2]}"
}

// The bars that are marked in red, counted from 1, on a score of eight.
pub fn red_bars(tab: BrowserTab) -> List<F64> {
  List.filled_by(
    tab.count(css(".trouble")),
    i => (spot(tab, nth(".trouble", i), attribute: "d").turn * 8.0).round() + 1.0,
  )
}

// Speakers that make no sound, and keep the test's time.
pub data FakeSpeakers { pace: F64 = 0.0, began: Moment? = none }

pub FakeSpeakers is Speakers {
  fn sing(edit self, tune: Draft, _muted: List<Int>) {
    @pace = tune.dials.ticks_per_second()
    if @began is none { @began = Clock.now() }
  }

  fn hum(self, _hummed: Pitch) {}
  fn rest(edit self) { @began = none }

  fn progress(self) -> Progress {
    began = @began else return :silent
    :at(F64((Clock.now() - began).ms()) / 1000.0 * @pace)
  }
}
