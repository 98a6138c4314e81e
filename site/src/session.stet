// A sitting with one song: its history, and what each of the page's controls does to it.
import extra/undo
import ./music/dials { Dials, Voice }
import ./music/draft { Draft }
import ./music/pitch { Pitch }
import ./music/verse { Verse }
import ./search/edits
import ./search/grow { keeps_lock, keeps_locked_rhythm, keeps_locks, keeps_rhythm }
import ./search/moves { Move }
import ./search/octaves
import ./search/outcome { Outcome }
import ./search/waiting { WaitingLock }
import ./song { Song }

// A control that can be adjusted back and forth.
type Control = title | name(Int) | words | stress(Int) | note(Int) | dial(Dial)

// `voice` is one singer's range, which brings an octave with it, and `octave` is just their octave.
pub type Dial =
  | singers
  | gap
  | range
  | voice(Int)
  | octave(Int)
  | intervals
  | key
  | meter
  | leaps
  | bounce
  | tempo

// A run of changes to one control is a single step, and each search starts again from `start`, the
// song as it was before that step. So a half-typed word loses no lock. `stops` has the tune at each
// setting where a dial has rested during the run.
type Run {
  control: Control,
  seed: Int,
  start: Song,
  stops: List<Outcome>,
  // Only typing has these, which are the locks of the syllables that it has deleted.
  waiting_at_start: List<WaitingLock> = [],
  waiting_now: List<WaitingLock> = [],
  // What shows while a slider is held. It's no part of the song or its history.
  preview: Song? = none,
}
  claim every stop in @stops { stop.is_well_made() }

pub type Session {
  pub readonly current: Song,
  pub readonly history: undo.History<Song>,
  run: Run? = none,
  // The finished song from before the present changes to ranges, voices and How many. These may
  // span several runs and steps.
  favorite: Song? = none,
}
  claim @history.max_steps > 0
  claim if @run is some(run) { run.agrees_with(@current.tune()) }
  claim if @favorite is some(favorite) { is_behind(favorite, @current.tune()) }

// The favorite is a finished round with the words and the locks that are showing.
spec fn is_behind(favorite: Song, now: Draft) -> Bool {
  favorite.outcome is :found(_) and locks_survive(:singers, favorite.tune(), now)
}

// The earlier tunes that a run goes back to have the locks that are showing, apart from those that
// its own control may change.
spec fn Run.agrees_with(self, now: Draft) -> Bool {
  first = @start.tune()
  match @control {
    :title | :name(_) => true
    :words => first.dials == now.dials
    :stress(_) => first.dials == now.dials
      and first.verse.is_spelled_like(now.verse)
      and keeps_locks(first.notes, now.notes)
    :note(position) => keeps_other_locks(first, now, [position])
    :dial(dial) => locks_survive(dial, first, now)
      and every stop in @stops { locks_survive(dial, stop.tune(), now) }
  }
}

// Every lock keeps its syllable and its pitch, and its rhythm too unless the dial is the time's.
spec fn locks_survive(dial: Dial, before: Draft, after: Draft) -> Bool {
  opaque
  before.verse == after.verse
    and keeps_locks(before.notes, after.notes)
    and (dial == :meter
      or (before.dials.meter == after.dials.meter and keeps_locked_rhythm(before, after)))
}

proof fn share_locks(dial: Dial, one: Draft, other: Draft, common: Draft) {
  require locks_survive(dial, one, common) or locks_survive(dial, common, one)
  require locks_survive(dial, other, common) or locks_survive(dial, common, other)
  claim locks_survive(dial, one, other)
}

// The words, the dials and the whole rhythm are the same, and so is each lock at another position.
spec fn keeps_other_locks(before: Draft, after: Draft, positions: [Int]) -> Bool {
  before.verse == after.verse
    and before.dials == after.dials
    and keeps_rhythm(before, after)
    and every i, note in before.notes { positions.has(i) or keeps_lock(note, after.notes[i]) }
}

pub fn Session.new(first: Song) -> Session {
  Session { current: first, history: undo.History<Song>.new(max_steps: 200) }
}

pub fn Session.tune(self) -> read Draft { @current.tune() }

pub fn Session.shown(self) -> read Song {
  if @run is some(run) and run.preview is some(preview) { preview } else { @current }
}

pub fn Session.open(edit self, take chosen: Song) {
  claim @current == old chosen

  @commit(chosen)
}

pub fn Session.regrow(edit self, seed: Int) {
  spec before = old @tune()
  claim @tune().verse == before.verse and @tune().dials == before.dials
  claim keeps_locks(before.notes, @tune().notes) and keeps_locked_rhythm(before, @tune())
  claim if (old @current.outcome) is :found(_) { @current.outcome is :found(_) }

  // If it finds no round, it costs the family nothing: not their tune, the offer or a step of Undo.
  claim if @current.outcome is :stuck(_) { identical(self, old self) }

  regrown = edits.regrow(@tune(), seed)
  if regrown is :found(_) { @commit(@current.with_tune(regrown)) }
}

pub fn Session.rename(edit self, title: Str) {
  claim @current.title == title and @current.outcome == old @current.outcome

  @adjust(@run_of(:title, 0), @current.with_title(title))
}

pub fn Session.name_singer(edit self, singer: Int, name: Str) {
  claim @current.outcome == old @current.outcome

  var names = copy @current.names
  names[singer] = name
  @adjust(@run_of(:name(singer), 0), @current.with_names(names))
}

pub fn Session.reword(edit self, words: Verse, after_caret: Int, seed: Int) {
  spec burst = (old self).run_of(:words, seed)
  claim @tune().verse == words and @tune().dials == old @tune().dials
  claim edits.locks_follow_words(burst.start.tune(), @tune(), after_caret, burst.waiting_at_start)
  claim edits.keeps_untouched_locks(burst.start.tune(), @tune())

  // Words of the same shape never move or lose a lock.
  claim if words.is_shaped_like(burst.start.tune().verse) {
    keeps_locks(burst.start.tune().notes, @tune().notes)
  }

  // If they have the same stresses too, a finished tune stays whole.
  claim if words.is_shaped_like(burst.start.tune().verse)
      and words.stresses() == burst.start.tune().verse.stresses()
      and burst.start.outcome is :found(_) {
    @still_sings(burst.start.tune())
  }

  var run = @run_of(:words, seed)
  reworded = edits.reword(
    run.start.tune(),
    words,
    run.seed,
    after_caret: after_caret,
    waiting_locks: run.waiting_at_start,
  )
  run.waiting_now = waiting.left_by(run.waiting_at_start, run.start.tune(), words, after_caret)
  @adjust(run, @current.with_tune(reworded).with_unfit_text(none))
}

pub fn Session.hold_unfit_text(edit self, text: Str, seed: Int) {
  claim @current.unfit_text == text and @current.outcome == old @current.outcome

  @adjust(@run_of(:words, seed), @current.with_unfit_text(text))
}

// Syllables can't be followed reliably through changes in two places at once, so typing is cut into
// bursts, each of which is one step. Any locks that are waiting are handed on to the next.
pub fn Session.end_burst(edit self) {
  // So the claims of the next `reword` are about the locks that are showing.
  claim @current == old @current and @run_of(:words, 0).start == @current

  if edit @run is some(run) and run.control == :words {
    run.start = @current
    run.waiting_at_start = run.waiting_now
  }
}

pub fn Session.flip_stress(edit self, position: Int, seed: Int) {
  spec before = old @tune()
  claim @tune().verse == before.verse.with_stress_flipped(position)
    and @tune().dials == before.dials
  claim keeps_locks(before.notes, @tune().notes)

  run = @run_of(:stress(position), seed)
  words = @tune().verse.with_stress_flipped(position)
  reworded = edits.reword(run.start.tune(), words, run.seed)
  @adjust(run, @current.with_tune(reworded).with_unfit_text(none))
}

// Shows the score at a setting that a slider is passing. Nothing else changes until it's let go.
pub fn Session.pass(edit self, dial: Dial, setting: Dials, seed: Int) {
  require dial == :meter or setting.meter == @tune().dials.meter
  claim @current == old @current and identical(@history, old @history)
  claim @run_of(:dial(dial), 0) == (old self).run_of(:dial(dial), seed)
  claim @shown().tune().dials == setting and locks_survive(dial, @tune(), @shown().tune())
  claim if edits.still_fits(@tune(), setting) { @shown().tune().notes == @tune().notes }

  run = @run_of(:dial(dial), seed)
  prove locks_survive(dial, @tune(), @tune())
  prove run.agrees_with(@tune())
  passed: Outcome = match edits.refit(@tune(), setting) {
    some(fitting) => :found(fitting)
    none => run.stops.first_where(it => it.tune().dials == setting)
      else edits.turn(run.start.tune(), setting, run.seed)
  }

  prove locks_survive(dial, @tune(), passed.tune())
  @run = Run { ..run, preview: @current.with_tune(passed) }
}

// Turning back to where the dial has rested brings back the tune that it had there. Anywhere else,
// a tune that still fits stays.
pub fn Session.turn(edit self, dial: Dial, setting: Dials, seed: Int) {
  require dial == :meter or setting.meter == @tune().dials.meter
  claim @tune().dials == setting and locks_survive(dial, old @tune(), @tune())

  spec fits = (old @current.outcome) is :found(_) and edits.still_fits(old @tune(), setting)
  claim match (old self).rested_on(dial, setting) {
    some(earlier) => @current.outcome == earlier
    none => not fits or @still_sings(old @tune())
  }

  // Resting here is all that it adds to what the run remembers.
  claim every other: Dials {
    @rested_on(dial, other)
      == if other == setting { some(@current.outcome) } else { (old self).rested_on(dial, other) }
  }

  // No tune that fits is ever lost.
  claim if fits { @still_sings(old @tune()) or @after_undo() == old @current }

  var run = @run_of(:dial(dial), seed)
  prove locks_survive(dial, @tune(), @tune())
  prove run.agrees_with(@tune())
  stop = run.stops.find_where(it => it.tune().dials == setting)
  refitted = edits.refit(@tune(), setting)
  turned: Outcome = match (stop, refitted) {
    (some(at), _) => run.stops[at]
    (none, some(fitting)) => :found(fitting)
    (none, none) => edits.turn(run.start.tune(), setting, run.seed)
  }

  prove locks_survive(dial, @tune(), turned.tune())
  proof share_locks(dial, run.start.tune(), turned.tune(), @tune())
  prove every other in run.stops { locks_survive(dial, other.tune(), turned.tune()) }

  // A tune that gives way although it fits gets a step of its own, so that Undo brings it back.
  if refitted is some(fitting) and turned != :found(fitting) { run.start = @current }
  if stop is none { run.stops.push(turned) }
  @adjust(run, @current.with_tune(turned))
}

// The voice that goes with a range for one singer. Where their dial has rested, that's the voice
// that they had there. A slider can go back to the shared range, but a preset is always their own.
pub fn Session.voice_for(self, singer: Int, low: Pitch, high: Pitch, is_preset: Bool) -> Voice? {
  stops = @run_of(:dial(:voice(singer)), 0).stops
  for rested in reverse stops.map(it => it.tune().dials) + [@tune().dials] {
    if is_preset and rested.voices[singer] is none { continue }
    if rested.voice(singer).low == low and rested.voice(singer).high == high {
      return rested.voices[singer]
    }
  }

  Voice { low, high, octave: octaves.choose(@tune(), singer, low, high) }
}

// Returns false, and changes nothing, if the tune isn't finished or can't go there.
pub fn Session.move_tune(edit self, semitones: Int) -> Bool {
  require semitones != 0
  claim result == ((old @current.outcome) is :found(_) and moves.is_lawful(old @tune(), semitones))
  claim if result {
    moves.is_moved(old @tune(), @tune(), semitones)
      and @current.outcome is :found(_)
      and @after_undo() == old @current
  } else {
    identical(self, old self)
  }

  if @current.outcome is :stuck(_) { return false }
  after = moves.moved(@tune(), semitones) else return false
  @commit(@current.with_tune(:found(after)))
  true
}

// What Keep my tune would do, if changes to the singers have replaced a tune or left it stuck.
pub fn Session.offer(self) -> Move? {
  claim match @favorite {
    some(favorite) if not @still_sings(favorite.tune()) =>
      moves.is_smallest(result, Draft { ..favorite.tune(), dials: @tune().dials })
    else => result is none
  }

  claim if result is some(offered) { Outcome.found(offered.round).is_well_made() }

  before = (try @favorite).tune()
  if @current.outcome is :found(_) and @tune().notes == before.notes { return none }
  moves.smallest(Draft { ..before, dials: @tune().dials })
}

pub fn Session.take_offer(edit self) {
  // It changes neither the words, the singers nor which notes are locked, and moves all locks
  // alike.
  spec before = old @tune()
  claim @tune().verse == before.verse
    and @tune().dials == Dials { ..before.dials, key: @tune().dials.key }
  claim if (old self).offer() is some(offered) {
    @current.outcome == :found(offered.round) and every i, note in before.notes {
      @tune().notes[i].is_locked() == note.is_locked()
        and (not note.is_locked() or @tune().notes[i].pitch == note.pitch + offered.semitones)
    }
  }

  claim @current == old @current or @after_undo() == old @current

  if @offer() is some(offered) { @commit(@current.with_tune(:found(offered.round))) }
}

pub fn Session.pin(edit self, position: Int, chosen: Pitch, seed: Int) {
  require 0 <= position < @tune().notes.size
  claim keeps_other_locks(old @tune(), @tune(), [position])
  claim @tune().notes[position].is_locked() and @tune().notes[position].pitch == chosen

  run = @run_of(:note(position), seed)
  pinned = edits.pin(run.start.tune(), position, chosen, run.seed)
  @adjust(run, @current.with_tune(pinned))
}

// While the search is stuck the other notes have no pitch to keep, so this then only unlocks.
pub fn Session.toggle_locks(edit self, positions: [Int], seed: Int) {
  spec before = old @tune()
  claim keeps_other_locks(before, @tune(), positions)

  // The notes are all locked if the round was finished and one was free, and otherwise all freed.
  spec is_locking = (old @current.outcome) is :found(_)
    and any i, note in before.notes { positions.has(i) and not note.is_locked() }
  claim every i, note in @tune().notes {
    if positions.has(i) { note.is_locked() == is_locking }
  }

  // A note is only ever locked at a pitch that the family could see.
  claim every i, note in @tune().notes {
    if note.is_locked() {
      note.pitch == before.notes[i].pitch
        and (before.notes[i].is_locked() or (old @current.outcome) is :found(_))
    }
  }

  locked = positions.filter(i => @tune().notes[i].is_locked())
  prove is_locking == (@current.outcome is :found(_) and locked.size < positions.size)
  if @current.outcome is :found(_) and locked.size < positions.size {
    @commit(@current.with_tune(edits.set_locked(@tune(), positions, true, seed)))
  } else if not locked.is_empty() {
    @commit(@current.with_tune(edits.set_locked(@tune(), locked, false, seed)))
  }
}

// Unlocking a bar leaves a note that's held into it to the bar where that starts, unless it's the
// only one.
pub fn Session.toggle_bar(edit self, bar: Int, seed: Int) {
  spec before = old @tune()
  claim keeps_other_locks(before, @tune(), before.notes_in(bar))
  claim if (old @current.outcome) is :found(_) and not before.is_bar_locked(bar) {
    every i, note in before.notes {
      if before.is_heard_in(note, bar) {
        @tune().notes[i].is_locked() and @tune().notes[i].pitch == note.pitch
      }
    }
  }

  heard = @tune().notes_in(bar)
  starting = heard.filter(i => @tune().bar_of(@tune().notes[i]) == bar)
  is_locking = @current.outcome is :found(_) and not @tune().is_bar_locked(bar)
  @toggle_locks(if is_locking or starting.is_empty() { heard } else { starting }, seed)
}

// In the middle of a drag, this takes back just the drag.
pub fn Session.step_back(edit self) {
  is_dragging = @shown() != @current
  @run = none
  @favorite = none
  if not is_dragging { @history.undo(edit @current) }
}

pub fn Session.step_forward(edit self) {
  @run = none
  if @history.can_redo() { @favorite = none }
  @history.redo(edit @current)
}

pub fn Session.end_run(edit self) { @run = none }

pub fn Session.abandon_run(edit self) {
  if @run is some(run) and run.start != @current { @step_back() }
}

// The tune that this dial had when it rested at this setting, during the present run.
spec fn Session.rested_on(self, dial: Dial, setting: Dials) -> Outcome? {
  stops = @run_of(:dial(dial), 0).stops
  stops[try stops.find_where(it => it.tune().dials == setting)]
}

spec fn Session.still_sings(self, before: Draft) -> Bool {
  @current.outcome is :found(_) and @tune().notes == before.notes
}

// What Undo would show. Only claims and tests call this.
fn Session.after_undo(self) -> Song {
  var history = copy @history, shown = @current
  history.undo(edit shown)
  shown
}

// The run that this control is in the middle of, or else a new one.
fn Session.run_of(self, control: Control, seed: Int) -> Run {
  if @run is some(run) and run.control == control { return Run { ..run, preview: none } }
  Run { control, seed, start: @current, stops: [@current.outcome] }
}

// Replaces the step that a run has made so far, if it has made one.
fn Session.adjust(edit self, take run: Run, take changed: Song) {
  proved require run.agrees_with(changed.tune())
  proved require run.control.spares_locks(@tune(), changed.tune())
  claim @current == old changed and @run == old run
  claim if @current != (old run).start and (old run).start == old @current {
    @after_undo() == old @current
  }

  favorite = @favorite_after(run.control, changed)
  @run = none
  @favorite = none
  if @current != run.start { @history.undo(edit @current) }
  @commit(changed)
  @run = run
  @favorite = favorite
}

// The favorite once this control has made this change.
fn Session.favorite_after(self, control: Control, changed: Song) -> Song? {
  proved require control.spares_locks(@tune(), changed.tune())
  claim if result is some(favorite) { is_behind(favorite, changed.tune()) }

  if changed == @current or control is :name(_) { return @favorite }
  if control is not :dial(:singers | :range | :voice(_) | :octave(_)) { return none }
  if @favorite is none and @current.outcome is :found(_) { @current } else { @favorite }
}

spec fn Control.spares_locks(self, before: Draft, after: Draft) -> Bool {
  match self {
    :name(_) => after == before
    :dial(dial) => locks_survive(dial, before, after)
    else => true
  }
}

fn Session.commit(edit self, take changed: Song) {
  @run = none
  if changed == @current { return }
  @favorite = none
  @history.record(replace(edit @current, changed))
}
