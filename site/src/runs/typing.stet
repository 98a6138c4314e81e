// A run of typing in the verse. Syllables can't be followed reliably through changes in two places
// at once, so the run is cut into bursts, each of which is one step for Undo.
import ../music/verse { Verse }
import ../search/edits
import ../search/outcome { Outcome }
import ../search/waiting { WaitingLock }
import ../song { Song }

// `start` is the song as this burst began. The locks that wait are those of deleted syllables.
pub type Typing {
  pub readonly start: Song,
  pub readonly waiting_at_start: List<WaitingLock> = [],
  waiting_now: List<WaitingLock> = [],
  seed: Int,
}

pub fn Typing.new(start: Song, seed: Int) -> Typing { Typing { start, seed } }

// Sets the words to the tune that the burst began with, so a half-typed word loses no lock.
pub fn Typing.reword(edit self, words: Verse, after_caret: Int) -> Outcome {
  first = @start.tune()
  @waiting_now = waiting.left_by(@waiting_at_start, first, words, after_caret)
  edits.reword(first, words, @seed, after_caret: after_caret, waiting_locks: @waiting_at_start)
}

// Any locks that are waiting are handed on to the next burst.
pub fn Typing.end_burst(edit self, current: Song) {
  @start = current
  @waiting_at_start = @waiting_now
}
