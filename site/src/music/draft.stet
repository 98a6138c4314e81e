// A draft is a verse with notes for it, which may or may not work as a round.
import json { Json }
import ./dials { Dials, foot }
import ./pitch { Pitch }
import ./verse { Verse }

// A seed is waiting for the search to choose its pitch. A grown note has one, which the search
// changes only to mend the tune, and a locked note's is never changed.
pub type Standing = seed | grown | locked

pub Standing is Json

// Tick 0 is the first bar line. An upbeat before it has a negative start, and so comes round again
// in the last bar.
pub data Note { pitch: Pitch, start: Int, length: Int, standing: Standing }

// The note for a new syllable, before it has been given a time or a pitch.
pub const new_note = Note { pitch: pitch.lowest, start: 0, length: 0, standing: :seed }

pub fn Note.is_locked(self) -> Bool { @standing == :locked }

pub fn Note.end(self) -> Int { @start + @length }

pub spec fn Note.has_time_of(self, other: Note) -> Bool {
  @start == other.start and @length == other.length
}

// No verse needs more, since a syllable never takes more than two.
pub type Bars = Int where 1 <= it <= 2 * verse.most_syllables

pub data Draft { verse: Verse, dials: Dials, bars: Bars, notes: List<Note> }
  where notes.size == verse.syllables.size

pub fn Draft.feet(self) -> Int { @bars * @dials.meter.feet }

// How long it takes to sing the tune once.
pub fn Draft.lap(self) -> Int { @feet() * foot }

// Whether the leader is singing this note at this tick, on any time round.
pub fn Draft.sounds(self, note: Note, tick: Int) -> Bool {
  (tick - note.start).floor_mod(@lap()) < note.length
}

// The position of the note that the leader sings at this tick.
pub fn Draft.note_at(self, tick: Int) -> Int {
  claim 0 <= result < @notes.size and @sounds(@notes[result], tick)

  @notes.find_where(note => @sounds(note, tick)) else panic("the notes leave no gaps")
}

// Bars are counted from 0.
pub fn Draft.bar_of(self, note: Note) -> Int {
  claim 0 <= result < @bars
  claim 0 <= note.start.floor_mod(@lap()) - result * @dials.bar_ticks() < @dials.bar_ticks()

  note.start.floor_div(@dials.bar_ticks()).floor_mod(@bars)
}

pub spec fn Draft.is_heard_in(self, note: Note, bar: Int) -> Bool {
  any tick in bar * @dials.bar_ticks()..(bar + 1) * @dials.bar_ticks() {
    (tick - note.start).floor_mod(@lap()) < note.length
  }
}

// The positions of the notes that start in a bar, and of the one that's held into it.
pub fn Draft.notes_in(self, bar: Int) -> List<Int> {
  require 0 <= bar < @bars
  claim every i, note in @notes {
    if @is_heard_in(note, bar) { result.has(i) }
  }

  claim every i, note in @notes {
    result.has(i) == (@bar_of(note) == bar or @sounds(note, bar * @dials.bar_ticks()))
  }

  prove every note in @notes {
    if @is_heard_in(note, bar) {
      @bar_of(note) == bar or @sounds(note, bar * @dials.bar_ticks())
    }
  } by {
    wraps_once(note.start, @lap())
  }

  @positions()
    .filter(i => @bar_of(@notes[i]) == bar or @sounds(@notes[i], bar * @dials.bar_ticks()))
}

// The time since a note began is found from its place in the circle, going round at most once.
proof fn wraps_once(start: Int, lap: Int) {
  require lap > 0

  spec place = start.floor_mod(lap)
  claim every tick in 0..lap {
    (tick - start).floor_mod(lap) == if tick >= place { tick - place } else { tick - place + lap }
  }
}

pub fn Draft.is_bar_locked(self, bar: Int) -> Bool {
  claim every note in @notes {
    if result and @is_heard_in(note, bar) { note.is_locked() }
  }

  @notes_in(bar).all(i => @notes[i].is_locked())
}

pub fn Draft.positions(self) -> List<Int> { List.filled_by(@notes.size, i => i) }

pub fn Draft.lock_count(self) -> Int { @notes.count(note => note.is_locked()) }

// Whether some singer comes in a whole number of laps behind the leader, and so sings along with
// them.
pub fn Draft.has_doubled_singers(self) -> Bool { @dials.singers > @bars / @bars.gcd(@dials.gap) }
