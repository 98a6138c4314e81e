// While someone is typing, the lock of a deleted syllable waits in case that's typed again.
import ../music/draft { Draft, Note }
import ../music/verse { Verse }

// The note was at this position in this version of the verse.
pub data WaitingLock { verse: Verse, position: Int, note: Note }

fn WaitingLock.place_in(self, words: Verse, after_caret: Int) -> Int? {
  words.origins_in(@verse, after_caret).find(some(@position))
}

// The note that each syllable gets if it's new.
pub fn notes_for(locks: [WaitingLock], words: Verse, after_caret: Int) -> List<Note> {
  claim result.size == words.syllables.size
  claim every note in result {
    not note.is_locked() or any lock in locks { lock.note == note }
  }

  var notes = List.filled(words.syllables.size, draft.new_note)
  for lock in locks {
    if lock.place_in(words, after_caret) is some(at) { notes[at] = lock.note }
  }

  notes
}

// The locks that are waiting once this tune has been given these words.
pub fn left_by(
  locks: [WaitingLock],
  tune: Draft,
  words: Verse,
  after_caret: Int,
) -> List<WaitingLock> {
  origins = words.origins_in(tune.verse, after_caret)
  var left = locks.filter(
    lock => not (lock.place_in(words, after_caret) is some(at) and origins[at] is none)
  )
  for position, note in tune.notes {
    if note.is_locked() and not origins.has(some(position)) {
      left.push(WaitingLock { verse: tune.verse, position, note })
    }
  }

  left
}
