// Puts a search's snags into words.
import ./music/draft { Draft }
import ./music/pitch
import ./search/outcome { Stuck }

pub fn headline(stuck: Stuck) -> Text {
  kept = if stuck.draft.lock_count() > 0 { " Your locks are kept." } else { "" }
  "The search gave up at {name_bars(stuck.bars(), stuck.draft)}.{kept}"
}

// What to do about the first snag. The others get their turn once that's mended.
pub fn advice(stuck: Stuck) -> Text {
  tune = stuck.draft
  snag = stuck.snags[0]
  words = listed(snag.notes.map(i => "“{tune.verse.syllables[i].text}”"))
  bars = name_bars(outcome.bars_of(tune, snag.notes), tune)
  first = tune.notes[snag.notes[0]].pitch
  match snag.cause {
    :out_of_range => "In {bars}, {words} is locked on {tune.dials.key.spell(first)}, outside your range. Unlock it, move it or widen the range."
    :clash => {
      heard = pitch.interval(first, tune.notes[snag.notes[1]].pitch)
      "In {bars}, {words} are locked {heard.phrase} apart. Move or unlock one, or allow {heard.label.lower_ascii()}."
    }
    :boxed_in => "Nothing was found to go with {words} in {bars}. Free a lock there, widen the range or allow more intervals."
    :too_tight => "No notes were found that agree. Allow more intervals, widen the range, or change the singers or the gap."
  }
}

fn name_bars(bars: [Int], tune: Draft) -> Text {
  if bars.size == tune.bars and bars.size > 2 { return "all {bars.size} bars" }
  "{if bars.size == 1 { "bar" } else { "bars" }} {listed(bars.map(bar => "{bar + 1}"))}"
}

fn listed(items: [Text]) -> Text {
  if items.size < 2 { return items.join("") }
  "{items[..items.size - 1].join(", ")} and {items[items.size - 1]}"
}

expect listed(["1", "3", "5"]) == "1, 3 and 5"
