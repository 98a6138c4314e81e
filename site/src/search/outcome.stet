// What a search ends with.
import ../music/draft { Draft }
import ../music/rhythm
import ../music/round { Round }
import ./snags { Snag }

pub type Outcome = found(Round) | stuck(Stuck)

pub data Stuck { draft: Draft, snags: List<Snag> } where snags.size > 0

pub fn Outcome.tune(self) -> read Draft {
  match self {
    :found(finished) => finished.draft
    :stuck(stuck) => stuck.draft
  }
}

// Every song's outcome is like this, which the claims about edits and saving rely on.
pub spec fn Outcome.is_well_made(self) -> Bool {
  rhythm.is_laid_out(@tune())
    and (self is :stuck(_) or every note in @tune().notes { note.standing != :seed })
}

// The troublesome bars, in order.
pub fn Stuck.bars(self) -> List<Int> {
  claim not result.is_empty()
  claim every bar in result { 0 <= bar < @draft.bars }

  bars_of(@draft, @snags.flat_map(snag => snag.notes))
}

// The bars in which these notes start, in order.
pub fn bars_of(tune: Draft, notes: [Int]) -> List<Int> {
  claim every note in notes { result.has(tune.bar_of(tune.notes[note])) }
  claim every bar in result {
    any note in notes { tune.bar_of(tune.notes[note]) == bar }
  }

  var bars = List<Int>()
  for note in notes {
    bar = tune.bar_of(tune.notes[note])
    if not bars.has(bar) { bars.push(bar) }
  }

  bars.sorted()
}
