// Moves a whole tune up or down, with its locks and its key.
import ../music/dials { Dials }
import ../music/draft { Draft, Note }
import ../music/pitch { Pitch }
import ../music/rhythm { is_laid_out }
import ../music/round { Round }

// Every note is this many semitones higher, and so is the key. Nothing else differs.
pub spec fn is_moved(before: Draft, after: Draft, semitones: Int) -> Bool {
  after.verse == before.verse
    and after.bars == before.bars
    and after.dials == Dials { ..before.dials, key: after.dials.key }
    and after.dials.key.scale == before.dials.key.scale
    and after.dials.key.home.above_c == (before.dials.key.home.above_c + semitones).floor_mod(12)
    and after.notes.size == before.notes.size
    and every i, note in before.notes {
      after.notes[i].pitch == note.pitch + semitones
        and after.notes[i].has_time_of(note)
        and after.notes[i].standing == note.standing
    }
}

// Whether this move makes the tune a lawful round.
pub spec fn is_lawful(tune: Draft, semitones: Int) -> Bool {
  opaque
  any after: Draft {
    is_moved(tune, after, semitones) and round.keeps_the_rules(after)
  }
}

pub fn moved(tune: Draft, semitones: Int) -> Round? {
  claim (result is not none) == is_lawful(tune, semitones)
  claim if result is some(after) { is_moved(tune, after.draft, semitones) }
  claim if result is some(after) and is_laid_out(tune) { is_laid_out(after.draft) }

  if tune.notes.any(note => Pitch.of(note.pitch + semitones) is none) { return none }
  notes = tune.notes.map(note => Note { ..note, pitch: Pitch(note.pitch + semitones) })
  Round.of(Draft {
    ..tune,
    notes,
    dials: Dials { ..tune.dials, key: tune.dials.key.moved(semitones) },
  })
}

// A move, and the round that it makes.
pub data Move { semitones: Int, round: Round }

// Whether this is the smallest move that makes the tune a lawful round, or none if no move does.
pub spec fn is_smallest(found: Move?, tune: Draft) -> Bool {
  match found {
    some(move) => is_moved(tune, move.round.draft, move.semitones) and every other: Int {
      if is_lawful(tune, other) { other.abs() >= move.semitones.abs() }
    }
    none => every other: Int { not is_lawful(tune, other) }
  }
}

// The lawful moves lie side by side, so there can't be a tie.
pub fn smallest(tune: Draft) -> Move? {
  claim is_smallest(result, tune)
  claim if result is some(move) and is_laid_out(tune) { is_laid_out(move.round.draft) }

  for distance in 0..=pitch.highest - pitch.lowest {
    invariant every other: Int {
      if is_lawful(tune, other) { other.abs() >= distance }
    }

    if moved(tune, -distance) is some(lower) { return Move { semitones: -distance, round: lower } }
    if moved(tune, distance) is some(higher) { return Move { semitones: distance, round: higher } }
  }

  none
}
