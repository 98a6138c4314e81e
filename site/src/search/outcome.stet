// What a search ends with.
import ../music/draft { Draft }
import ../music/pitch { Pitch }
import ../music/rhythm
import ../music/round { Round }
import ./snags { Snag }

pub type Outcome = found(Round) | stuck(Stuck)

pub type Stuck { pub readonly draft: Draft, pub readonly snags: List<Snag> } where snags.size > 0
  claim explains(@snags, @draft)

pub spec fn explains(found: [Snag], tune: Draft) -> Bool {
  opaque
  snags.cover_bad_locks(found, tune) and every snag in found { snag.is_true_of(tune) }
}

pub fn Stuck.new(tune: Draft, take found: List<Snag>) -> Stuck {
  proved require explains(found, tune)

  Stuck { draft: tune, snags: found }
}

pub fn Outcome.tune(self) -> read Draft {
  match self {
    :found(finished) => finished.draft
    :stuck(stuck) => stuck.draft
  }
}

// The pitch that shows for a note. While the search is stuck, only the locks have one.
pub fn Outcome.shown_pitch(self, position: Int) -> Pitch? {
  note = @tune().notes[position]
  if self is :found(_) or note.is_locked() { note.pitch } else { none }
}

// Every song's outcome is like this, which the claims about edits and saving rely on.
pub spec fn Outcome.is_well_made(self) -> Bool {
  rhythm.is_laid_out(@tune())
    and (self is :stuck(_) or every note in @tune().notes { note.standing != :seed })
}

// The troublesome bars, in order.
pub fn Stuck.bars(self) -> List<Int> {
  claim not result.is_empty()
  claim every bar in result { 0 <= bar < @draft.bars }
  claim every at in 1..result.size { result[at - 1] < result[at] }
  claim every i, note in @draft.notes {
    if snags.blame(@snags, i) { result.has(@draft.bar_of(note)) }
  }

  claim every bar in result {
    any i, note in @draft.notes { snags.blame(@snags, i) and @draft.bar_of(note) == bar }
  }

  blamed = @snags.flat_map(snag => snag.notes)
  prove every i in blamed { snags.blame(@snags, i) }
  bars_of(@draft, blamed)
}

// Nobody has to hunt for a lock that breaks a rule, since its bar is always named.
pub proof fn bad_locks_are_pointed_to(stuck: Stuck, one: Int, other: Int) {
  require 0 <= one < stuck.draft.notes.size
  require snags.is_out_of_range(stuck.draft, one)
    or snags.locks_clash(stuck.draft, min(one, other), max(one, other))
  claim if stuck.bars() returns named { named.has(stuck.draft.bar_of(stuck.draft.notes[one])) }
}

// The bars in which these notes start, in order.
pub fn bars_of(tune: Draft, notes: [Int]) -> List<Int> {
  claim every note in notes { result.has(tune.bar_of(tune.notes[note])) }
  claim every bar in result {
    any note in notes {
      0 <= note < tune.notes.size and tune.bar_of(tune.notes[note]) == bar
    }
  }

  claim every at in 1..result.size { result[at - 1] < result[at] }

  var bars = List<Int>()
  for note in notes {
    invariant every later in 0..bars.size {
      every earlier in 0..later { bars[earlier] != bars[later] }
    }

    bar = tune.bar_of(tune.notes[note])
    if not bars.has(bar) { bars.push(bar) }
  }

  bars.sorted()
}
