// The changes that a family can make to a round. Each takes a seed for the search's random choices.
import random
import ../music/dials { Dials }
import ../music/draft { Draft, Note }
import ../music/following
import ../music/pitch { Pitch }
import ../music/rhythm { is_laid_out }
import ../music/round { Round }
import ../music/verse { Verse }
import ./grow { grow, keeps_lock, keeps_locked_rhythm, keeps_locks, keeps_rhythm }
import ./outcome { Outcome }
import ./waiting { WaitingLock }

pub fn compose(words: Verse, setting: Dials, seed: Int) -> Outcome {
  claim result.is_well_made()

  sow(words, setting, List.filled(words.syllables.size, draft.new_note), seed)
}

// Gives every note that isn't locked a new pitch and rhythm. An unlucky search never costs the
// family a round that worked.
pub fn regrow(tune: Draft, seed: Int) -> Outcome {
  claim result.tune().verse == tune.verse and result.tune().dials == tune.dials
  claim keeps_locks(tune.notes, result.tune().notes)
  claim if is_laid_out(tune) {
    result.is_well_made() and keeps_locked_rhythm(tune, result.tune())
  }

  claim if round.keeps_the_rules(tune) and tune.notes.all(note => note.standing != :seed) {
    result is :found(_)
  }

  regrown = sow(tune.verse, tune.dials, tune.notes, seed)
  if regrown is :stuck(_) and as_it_stands(tune) is some(unchanged) { return :found(unchanged) }
  regrown
}

// A dial that sets the tune's character regrows it. The others do so only if it no longer fits.
pub fn turn(tune: Draft, setting: Dials, seed: Int) -> Outcome {
  claim result.tune().verse == tune.verse and result.tune().dials == setting
  claim keeps_locks(tune.notes, result.tune().notes)
  claim if is_laid_out(tune) { result.is_well_made() }
  claim if is_laid_out(tune) and setting.meter == tune.dials.meter {
    keeps_locked_rhythm(tune, result.tune())
  }

  if has_same_character(tune.dials, setting) {
    return keep_or_regrow(Draft { ..tune, dials: setting }, seed)
  }

  sow(tune.verse, setting, tune.notes, seed)
}

// The same tune under other dials, if it has their character and keeps their rules.
pub fn refit(tune: Draft, setting: Dials) -> Round? {
  claim (result is not none) == still_fits(tune, setting)
  claim if result is some(fitting) { fitting.draft == Draft { ..tune, dials: setting } }

  if not has_same_character(tune.dials, setting) { return none }
  as_it_stands(Draft { ..tune, dials: setting })
}

pub spec fn still_fits(tune: Draft, setting: Dials) -> Bool {
  opaque
  Dials { singers, gap, low, high, voices, allowed, tempo, .. } = setting
  setting == Dials { ..tune.dials, singers, gap, low, high, voices, allowed, tempo }
    and (every note in tune.notes { note.standing != :seed })
    and round.keeps_the_rules(Draft { ..tune, dials: setting })
}

// Each syllable has the lock of the one that it came from, and a new one has none unless
// it was waiting.
pub spec fn locks_follow_words(
  before: Draft,
  after: Draft,
  after_caret: Int,
  waiting_locks: [WaitingLock],
) -> Bool {
  origins = following.origins(before.verse, after.verse, after_caret)
  origins.size == after.notes.size and every to, origin in origins {
    match origin {
      some(from) =>
        0 <= from < before.notes.size and keeps_lock(before.notes[from], after.notes[to])
      none => not after.notes[to].is_locked()
        or any lock in waiting_locks { keeps_lock(lock.note, after.notes[to]) }
    }
  }
}

// However the changed syllables are matched up, no lock comes or goes before or after them.
pub spec fn keeps_untouched_locks(before: Draft, after: Draft) -> Bool {
  every to, note in after.notes {
    every from, earlier in before.notes {
      if following.is_untouched(before.verse, from, after.verse, to) { keeps_lock(earlier, note) }
    }
  }
}

// Sets new words. A lock follows its syllable, and goes if the syllable does.
pub fn reword(
  tune: Draft,
  words: Verse,
  seed: Int,
  after_caret: Int = 0,
  waiting_locks: [WaitingLock] = [],
) -> Outcome {
  claim result.tune().verse == words and result.tune().dials == tune.dials
  claim result.is_well_made()
  claim locks_follow_words(tune, result.tune(), after_caret, waiting_locks)
  claim keeps_untouched_locks(tune, result.tune())

  // Changing only the stresses or the breaks touches no lock, and nor do words of the same shape.
  claim if words.is_spelled_like(tune.verse) { keeps_locks(tune.notes, result.tune().notes) }
  claim if words.is_shaped_like(tune.verse) { keeps_locks(tune.notes, result.tune().notes) }
  claim if can_take_words(tune, words) { result is :found(_) and result.tune().notes == tune.notes }

  origins = following.origins(tune.verse, words, after_caret)
  if_new = waiting.notes_for(waiting_locks, words, origins, after_caret)
  notes =
    List.filled_by(origins.size, to => origins[to].map(from => tune.notes[from]) else if_new[to])
  if notes.size != tune.notes.size { return sow(words, tune.dials, notes, seed) }
  prove if can_take_words(tune, words) { notes == tune.notes }
  retime(Draft { ..tune, notes }, words, seed)
}

// Puts as many other syllables under a tune's notes.
fn retime(tune: Draft, words: Verse, seed: Int) -> Outcome {
  claim result.tune().verse == words and result.tune().dials == tune.dials
  claim result.is_well_made() and keeps_locks(tune.notes, result.tune().notes)
  claim if can_take_words(tune, words) { result is :found(_) and result.tune().notes == tune.notes }

  var rng = random.new(seed)
  timed = rhythm.lay_out(words, tune.dials, tune.notes, edit rng)
  prove if can_take_words(tune, words) { timed == Draft { ..tune, verse: words } }
  prove if can_take_words(tune, words) { round.keeps_the_rules(timed) }
  keep_or_regrow(timed, seed)
}

// The tune is finished, and the words have the shape and the stresses of its own.
spec fn can_take_words(tune: Draft, words: Verse) -> Bool {
  words.is_shaped_like(tune.verse)
    and words.stresses() == tune.verse.stresses()
    and is_laid_out(tune)
    and round.keeps_the_rules(tune)
    and every note in tune.notes { note.standing != :seed }
}

// Locks one note at a pitch of the family's choosing, and moves the notes that are in its way.
pub fn pin(tune: Draft, position: Int, chosen: Pitch, seed: Int) -> Outcome {
  require 0 <= position < tune.notes.size
  claim result.tune().verse == tune.verse and result.tune().dials == tune.dials
  claim result.tune().notes[position].is_locked() and result.tune().notes[position].pitch == chosen
  claim every i, note in tune.notes { i == position or keeps_lock(note, result.tune().notes[i]) }
  claim keeps_rhythm(tune, result.tune())
  claim if is_laid_out(tune) { result.is_well_made() }

  var notes = tune.notes
  notes[position] = Note { ..notes[position], pitch: chosen, standing: :locked }
  mend(Draft { ..tune, notes }, seed)
}

pub fn set_locked(tune: Draft, positions: [Int], is_locked: Bool, seed: Int) -> Outcome {
  claim result.tune().verse == tune.verse and result.tune().dials == tune.dials
  claim every i, note in tune.notes {
    if positions.has(i) {
      result.tune().notes[i].is_locked() == is_locked
        and (not is_locked or result.tune().notes[i].pitch == note.pitch)
    } else {
      keeps_lock(note, result.tune().notes[i])
    }
  }

  claim keeps_rhythm(tune, result.tune())
  claim if is_laid_out(tune) { result.is_well_made() }

  standing: draft.Standing = if is_locked { :locked } else { :grown }
  notes = List.filled_by(tune.notes.size, i => if positions.has(i) {
    Note { ..tune.notes[i], standing }
  } else {
    tune.notes[i]
  })

  mend(Draft { ..tune, notes }, seed)
}

// Makes a draft into a round, and tries to change little. One that already works is left as it is.
pub fn mend(tune: Draft, seed: Int) -> Outcome {
  if as_it_stands(tune) is some(finished) { return :found(finished) }
  var rng = random.new(seed)
  grow(tune, edit rng)
}

fn keep_or_regrow(tune: Draft, seed: Int) -> Outcome {
  if as_it_stands(tune) is some(finished) { return :found(finished) }
  regrown = regrow(tune, seed)

  // If nothing works, hold on to the old tune, so that it comes back when the trouble is removed.
  if regrown is :stuck(_) { mend(tune, seed) } else { regrown }
}

fn as_it_stands(tune: Draft) -> Round? {
  if tune.notes.any(note => note.standing == :seed) { none } else { Round.of(tune) }
}

fn sow(words: Verse, setting: Dials, notes: [Note], seed: Int) -> Outcome {
  var rng = random.new(seed)
  seeds = notes.map(note => if note.is_locked() { note } else { Note { ..note, standing: :seed } })
  grow(rhythm.lay_out(words, setting, seeds, edit rng), edit rng)
}

fn has_same_character(one: Dials, other: Dials) -> Bool {
  (one.key, one.meter, one.leaps, one.bounce) == (other.key, other.meter, other.leaps, other.bounce)
}
