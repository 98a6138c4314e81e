import test_tabs { BrowserTab, css, open_tab }
import ../music/ending { Ending }
import ../music/round { Round }
import ../page_helpers { open_with_verse, saved_song, score_file, spot, texts_in }
import ../singing/part { Part }

with test_tabs

// What's said of coming in, which has to be the same on the page, on paper and in the file.
fn told(tab: BrowserTab) -> List<Text> {
  shown = tab.texts(css(".directions li"))
  engraved = texts_in(score_file(tab))
  expect engraved.filter(it => it.contains("comes in")).map(it => it.replace("&#39;", "'")) == shown

  tab.set_printing(true)
  expect tab.texts(css(".directions li")) == shown
  tab.set_printing(false)
  shown
}

fn saved_round(tab: BrowserTab) -> Round {
  :found(finished) = saved_song(tab).outcome else panic("it should be a round")
  finished
}

test "a singer who waits a whole verse or more is told which time round" {
  set_time_limit(2m)
  tab = open_tab("/")
  expect told(tab).is_empty()
  for control in ["4 singers", "3 bars apart"] { tab.click(control) }
  expect told(tab) == [
    "Singer 2 comes in on the first singer's first time round, at “on”.",
    "Singer 3 comes in on the first singer's first time round, at “Ev-”.",
    "Singer 4 comes in on the first singer's second time round, at “close”.",
  ]

  finished = saved_round(tab)
  expect F64(Ending.of(finished).begins) / finished.draft.dials.ticks_per_second() == 52.5

  for control in ["3 singers", "4 bars apart"] { tab.click(control) }
  expect told(tab) == [
    "Singer 2 comes in on the first singer's first time round, at “Round”.",
    "Singer 3 comes in as the first singer's second time round begins, at “Light”.",
  ]
}

test "with a short verse, each singer comes in on a later time round" {
  set_time_limit(2m)
  tab = open_with_verse(
    "*Light the *lan-tern, *close the *door,\n*Leave your *boots up-*on the *floor."
  )
  for control in ["4 singers", "3 bars apart"] { tab.click(control) }
  expect told(tab) == [
    "Singer 2 comes in on the first singer's first time round, at “on”.",
    "Singer 3 comes in on the first singer's second time round, at “Leave”.",
    "Singer 4 comes in on the first singer's third time round, at “close”.",
  ]
}

const times_round: Str =
  "first second third fourth fifth sixth seventh eighth ninth tenth eleventh twelfth thirteenth"

// How many times round the circle a singer waits, going only by what they can read.
fn laps_on_paper(tab: BrowserTab, singer: Int, line: Str) -> F64 {
  (start, number) = (spot(tab, "#engraving .singer-0"), spot(tab, "#engraving .singer-{singer}"))
  ahead = number.turn - start.turn

  // With nothing said, anyone would come in the first time that their number is reached.
  whole = times_round.words().list().find_where(word => line.contains("{word} time round")) else 0
  F64(whole) + ahead - (ahead + 0.001).floor()
}

test "whoever follows the paper comes in when the recording does, on the word that it gives" {
  set_time_limit(3m)
  tab = open_with_verse(
    each("*Oh", "The *moon is *up,\n*high a-*bove the *hill", "*One *two\nand a *three *four *five")
  )

  tab.click(each("4/4", "3/4", "6/8"))
  tab.click("4 singers")
  for gap in ["1 bar", "2 bars", "3 bars", "4 bars"] {
    tab.click("{gap} apart")
    finished = saved_round(tab)
    (tune, recorded) = (finished.draft, Part(finished, ends: true))
    for singer in 1..4 {
      var first_tick = tune.notes[0].start
      while recorded.aim(singer, F64(first_tick)) is none { first_tick += 1 }

      line = tab.texts(css(".directions li"))
          .first_where(it => it.starts_with("Singer {singer + 1}"))
        else ""
      waited = laps_on_paper(tab, singer, line) * F64(tune.lap())
      expect (waited - F64(first_tick - tune.notes[0].start)).abs() < 0.5

      heard = finished.sung_by(0, first_tick) else panic("the first singer has begun")
      is_fresh = (first_tick - tune.notes[heard].start) % tune.lap() == 0
      word = if is_fresh { "at" } else { "partway through" }
      expect line.is_empty() or line.ends_with("{word} “{tune.verse.syllables[heard].lyric()}”.")
    }
  }
}
