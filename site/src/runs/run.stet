// A run is a series of changes to one control, with no other control used in between. It's a single
// step for Undo, back to `start`, which is the song as it was before that step. Each search in a
// run begins again from there with the same seed, so what was tried on the way leaves no trace.
import ../music/draft { Draft }
import ../search/grow { keeps_lock, keeps_locks, keeps_rhythm }
import ../song { Song }
import ./turning { Turning, locks_survive }
import ./typing { Typing }

pub type Run =
  | title(start: Song)
  | name(singer: Int, start: Song)
  | words(Typing)
  | stress(position: Int, start: Song, seed: Int)
  | note(position: Int, start: Song, seed: Int)
  | dial(Turning)
  // The dial's slider is being held. What shows meanwhile is no part of the song or its history.
  | held_slider(Turning, preview: Song)

pub fn Run.start(self) -> read Song {
  match self {
    :title(start) | :name(_, start) | :stress(_, start, _) | :note(_, start, _) => start
    :words(typed) => typed.start
    :dial(turns) | :held_slider(turns, _) => turns.start
  }
}

// The earlier tunes that a run goes back to have the locks that are showing, apart from those that
// its own control may change.
pub spec fn Run.agrees_with(self, now: Draft) -> Bool {
  first = @start().tune()
  match self {
    :title(_) | :name(_, _) => true
    :words(_) => first.dials == now.dials
    :stress(_, _, _) => first.dials == now.dials
      and first.verse.is_spelled_like(now.verse)
      and keeps_locks(first.notes, now.notes)
    :note(position, _, _) => keeps_other_locks(first, now, [position])
    :dial(turns) | :held_slider(turns, _) => turns.agrees_with(now)
  }
}

// A change of name or a turn of a dial leaves the locks alone.
pub spec fn Run.spares_locks(self, before: Draft, after: Draft) -> Bool {
  match self {
    :name(_, _) => after == before
    :dial(turns) => locks_survive(turns.dial, before, after)
    else => true
  }
}

// The words, the dials and the whole rhythm are the same, and so is each lock at another position.
pub spec fn keeps_other_locks(before: Draft, after: Draft, positions: [Int]) -> Bool {
  before.verse == after.verse
    and before.dials == after.dials
    and keeps_rhythm(before, after)
    and every i, note in before.notes { positions.has(i) or keeps_lock(note, after.notes[i]) }
}
