// A sitting with one song: its history, and what each of the page's controls does to it.
import extra/undo
import ./music/dials { Dials }
import ./music/draft { Draft }
import ./music/pitch { Pitch }
import ./music/verse { Verse }
import ./search/edits
import ./search/outcome { Outcome }
import ./song { Song }

// A control that can be adjusted back and forth.
type Control = title | words | stress(Int) | note(Int) | dial(Dial)
pub type Dial = singers | gap | range | intervals | key | meter | leaps | bounce | tempo

// A run of changes to one control is a single step, and each starts again from `start`, the song as
// it was before that step. So a half-typed word loses no lock. `stops` has the tune at each setting
// where a dial has rested during the run.
type Run { control: Control, seed: Int, start: Song, stops: List<Outcome> }
  claim every stop in @stops { stop.is_well_made() }

pub type Session {
  pub readonly current: Song,
  pub readonly history: undo.History<Song>,
  run: Run? = none,
}

pub fn Session.new(first: Song) -> Session {
  Session { current: first, history: undo.History<Song>.new(max_steps: 200) }
}

pub fn Session.tune(self) -> read Draft { @current.tune() }

pub fn Session.open(edit self, take chosen: Song) { @commit(chosen) }

pub fn Session.regrow(edit self, seed: Int) {
  @commit(Song(@current.title, edits.regrow(@tune(), seed)))
}

pub fn Session.rename(edit self, title: Str) {
  @adjust(@run_of(:title, 0), Song(title, @current.outcome))
}

pub fn Session.reword(edit self, words: Verse, seed: Int) {
  run = @run_of(:words, seed)
  @adjust(run, Song(@current.title, edits.reword(run.start.tune(), words, run.seed)))
}

// Syllables can't be followed reliably through changes in two places at once, so typing somewhere
// else begins a new run. But the old one goes on while a lock is waiting for its syllable.
pub fn Session.type_elsewhere(edit self) {
  if @run is some(run) and run.start.tune().lock_count() <= @tune().lock_count() { @run = none }
}

pub fn Session.flip_stress(edit self, position: Int, seed: Int) {
  run = @run_of(:stress(position), seed)
  words = @tune().verse.with_stress_flipped(position)
  @adjust(run, Song(@current.title, edits.reword(run.start.tune(), words, run.seed)))
}

// Turning back to where the dial has rested brings back the tune that it had there. Anywhere else,
// a tune that still fits stays. `is_passing` is for a slider that hasn't been let go yet.
pub fn Session.turn(edit self, dial: Dial, setting: Dials, seed: Int, is_passing: Bool = false) {
  var run = @run_of(:dial(dial), seed)
  stop = run.stops.find_where(it => it.tune().dials == setting)
  refitted = edits.refit(@tune(), setting)
  turned: Outcome = match (stop, refitted) {
    (some(at), _) => run.stops[at]
    (none, some(fitting)) => :found(fitting)
    (none, none) => edits.turn(run.start.tune(), setting, run.seed)
  }

  // A tune that gives way although it fits gets a step of its own, so that Undo brings it back.
  if refitted is some(fitting) and turned != :found(fitting) { run.start = @current }
  if stop is none and not is_passing { run.stops.push(turned) }
  @adjust(run, Song(@current.title, turned))
}

pub fn Session.pin(edit self, position: Int, chosen: Pitch, seed: Int) {
  run = @run_of(:note(position), seed)
  pinned = edits.pin(run.start.tune(), position, chosen, run.seed)
  @adjust(run, Song(@current.title, pinned))
}

// While the search is stuck the other notes have no pitch to keep, so this then only unlocks.
pub fn Session.toggle_locks(edit self, positions: [Int], seed: Int) {
  locked = positions.filter(i => @tune().notes[i].is_locked())
  if @current.outcome is :found(_) and locked.size < positions.size {
    @commit(Song(@current.title, edits.set_locked(@tune(), positions, true, seed)))
  } else if not locked.is_empty() {
    @commit(Song(@current.title, edits.set_locked(@tune(), locked, false, seed)))
  }
}

pub fn Session.step_back(edit self) {
  @run = none
  @history.undo(edit @current)
}

pub fn Session.step_forward(edit self) {
  @run = none
  @history.redo(edit @current)
}

pub fn Session.end_run(edit self) { @run = none }

pub fn Session.abandon_run(edit self) {
  if @run is some(run) and run.start != @current { @step_back() }
}

// The run that this control is in the middle of, or else a new one.
fn Session.run_of(self, control: Control, seed: Int) -> Run {
  if @run is some(run) and run.control == control { return run }
  Run { control, seed, start: @current, stops: [@current.outcome] }
}

// Replaces the step that a run has made so far, if it has made one.
fn Session.adjust(edit self, take run: Run, take changed: Song) {
  if @current != run.start { @step_back() }
  @commit(changed)
  @run = run
}

fn Session.commit(edit self, take changed: Song) {
  @run = none
  if changed != @current { @history.record(replace(edit @current, changed)) }
}
