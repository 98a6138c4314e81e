// The note that has been picked on the score, and the ways of moving it.
import ./music/partners { Meeting }
import ./music/pitch { Pitch }
import ./music/verse { Verse }
import ./player
import ./studio

// A position means something only in the verse that it was picked from.
var choice: (Verse, Int)? = none

pub live picked = if @choice is some((words, note)) and words == studio.tune.verse {
  some(note)
} else {
  none
}

// The picked note's meetings on strong beats.
pub live meetings: List<Meeting> = if @picked is some(note) {
  partners.strong(studio.tune)[note]
} else {
  []
}

// The notes that it meets, each named once.
pub live met = studio.tune.positions().filter(note => @meetings.any(it => it.note == note))

pub fn pick(note: Int) {
  @choice = (studio.tune.verse, note)
  if studio.shown_pitch(note) is some(shown) { player.hum(shown) }
}

pub fn put_down() { @choice = none }

// The next note of the key that everyone can reach, going up if `direction` is 1 and down if
// it's -1.
pub fn neighbor(note: Int, direction: Int) -> Pitch? {
  from = try studio.shown_pitch(note)
  scale = studio.tune.dials.scale()
  if direction > 0 { scale.first_where(it => it > from) } else { scale.last_where(it => it < from) }
}

pub fn nudge(note: Int, direction: Int) {
  if neighbor(note, direction) is some(next) { move(note, next) }
}

pub fn move(note: Int, to: Pitch) {
  if studio.shown_pitch(note) == to { return }
  studio.pin(note, to)
  player.hum(to)
}
