// The song that's being worked on, and every change that can be made to it.
import storage
import extra/undo
import ./keeping/saved { Saved }
import ./music/dials { Dials }
import ./music/pitch { Pitch }
import ./music/verse { Mistake, Verse }
import ./search/edits
import ./search/outcome { Outcome }
import ./song { Song }

// A control that can be adjusted back and forth.
type Control = title | words | stress(Int) | note(Int) | dial(Dial)
pub type Dial = singers | gap | range | intervals | key | meter | leaps | bounce | tempo

// Each tab works on its own song, and the next visit opens the one that was changed last.
live autosave = storage.slot<Saved?>("song", none)

pub var current = @autosave.value?.song() else song.examples[0].song()
pub var history = undo.History<Song>.new(max_steps: 200)

// What's in the verse's field. While that has a mistake, the song keeps its last good verse.
pub var typed = @current.outcome.tune().verse.typed()
pub var mistake: Mistake? = none

// The control that made the latest step in the history, and the seed that it used.
var adjusting: (Control, Int)? = none

pub live tune = @current.outcome.tune()
pub live finished = if @current.outcome is :found(round) { some(round) } else { none }
pub live locks = @tune.positions().filter(note => @tune.notes[note].is_locked())

task save_changes {
  loop {
    last = @current
    await until @current != last
    @autosave.set(Saved.of(@current))
  }
}

pub fn open(take chosen: Song) {
  commit(chosen)
  retype()
}

pub fn regrow() { commit(with_outcome(edits.regrow(@tune, new_seed()))) }

pub fn rename(title: Str) { adjust(:title, _ => Song { ..@current, title }) }

pub fn type_verse(text: Str) {
  @typed = text
  @mistake = none
  words = Verse.parse(text) catch found {
    @mistake = found
    return
  }

  adjust(:words, seed => with_outcome(edits.reword(@tune, words, seed)))
}

pub fn flip_stress(position: Int) {
  words = @tune.verse.with_stress_flipped(position)
  adjust(:stress(position), seed => with_outcome(edits.reword(@tune, words, seed)))
  retype()
}

pub fn turn(dial: Dial, change: fn(edit Dials)) {
  var setting = copy @tune.dials
  change(edit setting)
  adjust(:dial(dial), seed => with_outcome(edits.turn(@tune, setting, seed)))
}

pub fn pin(note: Int, chosen: Pitch) {
  adjust(:note(note), seed => with_outcome(edits.pin(@tune, note, chosen, seed)))
}

// While the search is stuck the other notes have no pitch to keep, so this then only unlocks.
pub fn toggle_locks(notes: [Int]) {
  locked = notes.filter(note => @tune.notes[note].is_locked())
  if @finished is not none and locked.size < notes.size {
    commit(with_outcome(edits.set_locked(@tune, notes, true, new_seed())))
  } else if not locked.is_empty() {
    commit(with_outcome(edits.set_locked(@tune, locked, false, new_seed())))
  }
}

pub fn step_back() {
  @history.undo(edit @current)
  @adjusting = none
  retype()
}

pub fn step_forward() {
  @history.redo(edit @current)
  @adjusting = none
  retype()
}

// A run of changes to one control is a single step, and each starts again from the song as it was
// before the run. So turning a dial back brings the tune back, and a half-typed word loses no lock.
fn adjust(control: Control, change: fn(Int) -> Song) {
  var seed = new_seed()
  if @adjusting is some((latest, used)) and latest == control {
    @history.undo(edit @current)
    seed = used
  }

  changed = change(seed)
  is_a_step = changed != @current
  commit(changed)
  if is_a_step { @adjusting = (control, seed) }
}

pub fn end_adjustment() { @adjusting = none }

pub fn abandon_adjustment() {
  if @adjusting is not none { step_back() }
}

fn commit(take changed: Song) {
  if changed != @current { @history.record(replace(edit @current, changed)) }
  @adjusting = none
}

fn retype() {
  @typed = @tune.verse.typed()
  @mistake = none
}

fn with_outcome(take grown: Outcome) -> Song { Song { ..@current, outcome: grown } }

fn new_seed() -> Int { Random.below(1_000_000_000) }
