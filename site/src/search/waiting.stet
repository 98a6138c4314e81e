// While someone is typing, the lock of a deleted syllable waits in case that's typed again.
import ../music/draft { Draft, Note }
import ../music/following
import ../music/verse { Verse }

// The note was at this position in this version of the verse.
pub data WaitingLock { verse: Verse, position: Int, note: Note }

// Where each lock belongs in these words, whose new syllables have no origin. If those fill the gap
// that the locks left, and give the verse its old shape, each goes back to its position.
fn places_in(locks: [WaitingLock], words: Verse, origins: [Int?], after_caret: Int) -> List<Int?> {
  if locks.all(lock => words.is_shaped_like(lock.verse) and origins[lock.position] is none) {
    return locks.map(lock => some(lock.position))
  }

  // Locks that were deleted together share a verse, which is slow to match, so that's done once.
  var places = List<Int?>(), matched = List<Int?>()
  for i, lock in locks {
    if i == 0 or lock.verse != locks[i - 1].verse {
      matched = following.origins_by_spelling(lock.verse, words, after_caret)
    }

    places.push(matched.find(some(lock.position)))
  }

  places
}

// The note that each syllable gets if it's new.
pub fn notes_for(
  locks: [WaitingLock],
  words: Verse,
  origins: [Int?],
  after_caret: Int,
) -> List<Note> {
  claim result.size == words.syllables.size
  claim every note in result {
    not note.is_locked() or any lock in locks { lock.note == note }
  }

  var notes = List.filled(words.syllables.size, draft.new_note)
  for i, place in places_in(locks, words, origins, after_caret) {
    if place is some(at) { notes[at] = locks[i].note }
  }

  notes
}

// The locks that are waiting once this tune has been given these words.
pub fn left_by(
  locks: [WaitingLock],
  tune: Draft,
  words: Verse,
  after_caret: Int,
) -> List<WaitingLock> {
  origins = following.origins(tune.verse, words, after_caret)
  var left = List<WaitingLock>()
  for i, place in places_in(locks, words, origins, after_caret) {
    if not (place is some(at) and origins[at] is none) { left.push(locks[i]) }
  }

  for position, note in tune.notes {
    if note.is_locked() and not origins.has(some(position)) {
      left.push(WaitingLock { verse: tune.verse, position, note })
    }
  }

  left
}
