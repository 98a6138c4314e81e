// A sitting with one song: its history, and what each of the page's controls does to it. What a
// control remembers from one change to the next is in runs/.
import extra/undo
import ./music/dials { Dials, Voice }
import ./music/draft { Draft }
import ./music/pitch { Pitch }
import ./music/verse { Verse }
import ./runs/run { Run, keeps_other_locks }
import ./runs/turning { Dial, Turning, locks_survive }
import ./runs/typing { Typing }
import ./search/edits
import ./search/grow { keeps_locked_rhythm, keeps_locks }
import ./search/moves { Move }
import ./search/octaves
import ./search/outcome { Outcome }
import ./song { Song }

pub type Session {
  pub readonly current: Song,
  pub readonly history: undo.History<Song>,
  run: Run? = none,
  // The finished song from before the present changes to ranges, voices and How many. These may
  // span several runs and steps.
  favorite: Song? = none,
}
  claim @history.max_steps > 0
  claim if @run is some(run) { run.agrees_with(@current.tune()) }
  claim if @favorite is some(favorite) { is_behind(favorite, @current.tune()) }

// The favorite is a finished round with the words and the locks that are showing.
spec fn is_behind(favorite: Song, now: Draft) -> Bool {
  favorite.outcome is :found(_) and locks_survive(:singers, favorite.tune(), now)
}

pub fn Session.new(first: Song) -> Session {
  Session { current: first, history: undo.History<Song>.new(max_steps: 200) }
}

pub fn Session.tune(self) -> read Draft { @current.tune() }

pub fn Session.shown(self) -> read Song {
  if @run is some(:held_slider(_, preview)) { preview } else { @current }
}

pub fn Session.open(edit self, take chosen: Song) {
  claim @current == old chosen

  @commit(chosen)
}

pub fn Session.regrow(edit self, seed: Int) {
  spec before = old @tune()
  claim @tune().verse == before.verse and @tune().dials == before.dials
  claim keeps_locks(before.notes, @tune().notes) and keeps_locked_rhythm(before, @tune())
  claim if (old @current.outcome) is :found(_) { @current.outcome is :found(_) }

  // If it finds no round, it costs the family nothing: not their tune, the offer or a step of Undo.
  claim if @current.outcome is :stuck(_) { identical(self, old self) }

  regrown = edits.regrow(@tune(), seed)
  if regrown is :found(_) { @commit(@current.with_tune(regrown)) }
}

pub fn Session.rename(edit self, title: Str) {
  claim @current.title == title and @current.outcome == old @current.outcome

  start = if @run is some(:title(earlier)) { earlier } else { @current }
  @commit_in_run(:title(start), @current.with_title(title))
}

pub fn Session.name_singer(edit self, singer: Int, name: Str) {
  claim @current.outcome == old @current.outcome

  var names = copy @current.names
  names[singer] = name
  start = if @run is some(:name(named, earlier)) and named == singer { earlier } else { @current }
  @commit_in_run(:name(singer, start), @current.with_names(names))
}

pub fn Session.reword(edit self, words: Verse, after_caret: Int, seed: Int) {
  spec burst = (old self).typing_or_new(seed)
  claim @tune().verse == words and @tune().dials == old @tune().dials
  claim edits.locks_follow_words(burst.start.tune(), @tune(), after_caret, burst.waiting_at_start)
  claim edits.keeps_untouched_locks(burst.start.tune(), @tune())

  // Words of the same shape never move or lose a lock.
  claim if words.is_shaped_like(burst.start.tune().verse) {
    keeps_locks(burst.start.tune().notes, @tune().notes)
  }

  // If they have the same stresses too, a finished tune stays whole.
  claim if words.is_shaped_like(burst.start.tune().verse)
      and words.stresses() == burst.start.tune().verse.stresses()
      and burst.start.outcome is :found(_) {
    @still_sings(burst.start.tune())
  }

  var typed = @typing_or_new(seed)
  reworded = typed.reword(words, after_caret)
  @commit_in_run(:words(typed), @current.with_tune(reworded).with_unfit_text(none))
}

pub fn Session.hold_unfit_text(edit self, text: Str, seed: Int) {
  claim @current.unfit_text == text and @current.outcome == old @current.outcome

  @commit_in_run(:words(@typing_or_new(seed)), @current.with_unfit_text(text))
}

pub fn Session.end_burst(edit self) {
  // So the claims of the next `reword` are about the locks that are showing.
  claim @current == old @current and every seed: Int { @typing_or_new(seed).start == @current }

  if edit @run is some(:words(typed)) { typed.end_burst(@current) }
}

pub fn Session.flip_stress(edit self, position: Int, seed: Int) {
  spec before = old @tune()
  claim @tune().verse == before.verse.with_stress_flipped(position)
    and @tune().dials == before.dials
  claim keeps_locks(before.notes, @tune().notes)

  (start, first_seed) = match @run {
    some(:stress(at, earlier, earlier_seed)) if at == position => (earlier, earlier_seed)
    else => (@current, seed)
  }

  words = @tune().verse.with_stress_flipped(position)
  reworded = edits.reword(start.tune(), words, first_seed)
  @commit_in_run(
    :stress(position, start, first_seed),
    @current.with_tune(reworded).with_unfit_text(none),
  )
}

// Shows the score at a setting that a slider is passing. Nothing else changes until it's let go.
pub fn Session.pass(edit self, dial: Dial, setting: Dials, seed: Int) {
  require dial == :meter or setting.meter == @tune().dials.meter
  claim @current == old @current and identical(@history, old @history)
  claim @turning_of(dial) == (old self).turning_or_new(dial, seed)
  claim @shown().tune().dials == setting and locks_survive(dial, @tune(), @shown().tune())
  claim if edits.still_fits(@tune(), setting) { @shown().tune().notes == @tune().notes }

  turns = @turning_or_new(dial, seed)
  prove locks_survive(dial, @tune(), @tune())
  prove turns.agrees_with(@tune())
  passed = turns.tune_in_passing(setting, @current)
  @run = :held_slider(turns, @current.with_tune(passed))
}

// Turning back to where the dial has rested brings back the tune that it had there. Anywhere else,
// a tune that still fits stays.
pub fn Session.turn(edit self, dial: Dial, setting: Dials, seed: Int) {
  require dial == :meter or setting.meter == @tune().dials.meter
  claim @tune().dials == setting and locks_survive(dial, old @tune(), @tune())

  spec fits = (old @current.outcome) is :found(_) and edits.still_fits(old @tune(), setting)
  claim match (old self).rested_on(dial, setting) {
    some(earlier) => @current.outcome == earlier
    none => not fits or @still_sings(old @tune())
  }

  // Resting here is all that it adds to what the run remembers.
  claim every other: Dials {
    @rested_on(dial, other)
      == if other == setting { some(@current.outcome) } else { (old self).rested_on(dial, other) }
  }

  // No tune that fits is ever lost.
  claim if fits { @still_sings(old @tune()) or @after_undo() == old @current }

  var turns = @turning_or_new(dial, seed)
  prove locks_survive(dial, @tune(), @tune())
  turned = turns.rest_at(setting, @current)
  @commit_in_run(:dial(turns), @current.with_tune(turned))
}

// The voice that goes with a range for one singer. Where their dial has rested, that's the voice
// that they had there. A slider can go back to the shared range, but a preset is always their own.
pub fn Session.voice_for(self, singer: Int, low: Pitch, high: Pitch, is_preset: Bool) -> Voice? {
  stops = @stops_of(:voice(singer))
  for rested in reverse stops.map(it => it.tune().dials) + [@tune().dials] {
    if is_preset and rested.voices[singer] is none { continue }
    if rested.voice(singer).low == low and rested.voice(singer).high == high {
      return rested.voices[singer]
    }
  }

  Voice { low, high, octave: octaves.choose(@tune(), singer, low, high) }
}

// Returns false, and changes nothing, if the tune isn't finished or can't go there.
pub fn Session.move_tune(edit self, semitones: Int) -> Bool {
  require semitones != 0
  claim result == ((old @current.outcome) is :found(_) and moves.is_lawful(old @tune(), semitones))
  claim if result {
    moves.is_moved(old @tune(), @tune(), semitones)
      and @current.outcome is :found(_)
      and @after_undo() == old @current
  } else {
    identical(self, old self)
  }

  if @current.outcome is :stuck(_) { return false }
  after = moves.moved(@tune(), semitones) else return false
  @commit(@current.with_tune(:found(after)))
  true
}

// What Keep my tune would do, if changes to the singers have replaced a tune or left it stuck.
pub fn Session.offer(self) -> Move? {
  claim match @favorite {
    some(favorite) if not @still_sings(favorite.tune()) =>
      moves.is_smallest(result, Draft { ..favorite.tune(), dials: @tune().dials })
    else => result is none
  }

  claim if result is some(offered) { Outcome.found(offered.round).is_well_made() }

  before = (try @favorite).tune()
  if @current.outcome is :found(_) and @tune().notes == before.notes { return none }
  moves.smallest(Draft { ..before, dials: @tune().dials })
}

pub fn Session.take_offer(edit self) {
  // It changes neither the words, the singers nor which notes are locked, and moves all locks
  // alike.
  spec before = old @tune()
  claim @tune().verse == before.verse
    and @tune().dials == Dials { ..before.dials, key: @tune().dials.key }
  claim if (old self).offer() is some(offered) {
    @current.outcome == :found(offered.round) and every i, note in before.notes {
      @tune().notes[i].is_locked() == note.is_locked()
        and (not note.is_locked() or @tune().notes[i].pitch == note.pitch + offered.semitones)
    }
  }

  claim @current == old @current or @after_undo() == old @current

  if @offer() is some(offered) { @commit(@current.with_tune(:found(offered.round))) }
}

pub fn Session.pin(edit self, position: Int, chosen: Pitch, seed: Int) {
  require 0 <= position < @tune().notes.size
  claim keeps_other_locks(old @tune(), @tune(), [position])
  claim @tune().notes[position].is_locked() and @tune().notes[position].pitch == chosen

  (start, first_seed) = match @run {
    some(:note(at, earlier, earlier_seed)) if at == position => (earlier, earlier_seed)
    else => (@current, seed)
  }

  pinned = edits.pin(start.tune(), position, chosen, first_seed)
  @commit_in_run(:note(position, start, first_seed), @current.with_tune(pinned))
}

// While the search is stuck the other notes have no pitch to keep, so this then only unlocks.
pub fn Session.toggle_locks(edit self, positions: [Int], seed: Int) {
  spec before = old @tune()
  claim keeps_other_locks(before, @tune(), positions)

  // The notes are all locked if the round was finished and one was free, and otherwise all freed.
  spec is_locking = (old @current.outcome) is :found(_)
    and any i, note in before.notes { positions.has(i) and not note.is_locked() }
  claim every i, note in @tune().notes {
    if positions.has(i) { note.is_locked() == is_locking }
  }

  // A note is only ever locked at a pitch that the family could see.
  claim every i, note in @tune().notes {
    if note.is_locked() {
      note.pitch == before.notes[i].pitch
        and (before.notes[i].is_locked() or (old @current.outcome) is :found(_))
    }
  }

  locked = positions.filter(i => @tune().notes[i].is_locked())
  prove is_locking == (@current.outcome is :found(_) and locked.size < positions.size)
  if @current.outcome is :found(_) and locked.size < positions.size {
    @commit(@current.with_tune(edits.set_locked(@tune(), positions, true, seed)))
  } else if not locked.is_empty() {
    @commit(@current.with_tune(edits.set_locked(@tune(), locked, false, seed)))
  }
}

// Unlocking a bar leaves a note that's held into it to the bar where that starts, unless it's the
// only one.
pub fn Session.toggle_bar(edit self, bar: Int, seed: Int) {
  spec before = old @tune()
  claim keeps_other_locks(before, @tune(), before.notes_in(bar))
  claim if (old @current.outcome) is :found(_) and not before.is_bar_locked(bar) {
    every i, note in before.notes {
      if before.is_heard_in(note, bar) {
        @tune().notes[i].is_locked() and @tune().notes[i].pitch == note.pitch
      }
    }
  }

  heard = @tune().notes_in(bar)
  starting = heard.filter(i => @tune().bar_of(@tune().notes[i]) == bar)
  is_locking = @current.outcome is :found(_) and not @tune().is_bar_locked(bar)
  @toggle_locks(if is_locking or starting.is_empty() { heard } else { starting }, seed)
}

// In the middle of a drag, this takes back just the drag.
pub fn Session.step_back(edit self) {
  is_dragging = @shown() != @current
  @run = none
  @favorite = none
  if not is_dragging { @history.undo(edit @current) }
}

pub fn Session.step_forward(edit self) {
  @run = none
  if @history.can_redo() { @favorite = none }
  @history.redo(edit @current)
}

pub fn Session.end_run(edit self) { @run = none }

pub fn Session.abandon_run(edit self) {
  if @run is some(run) and run.start() != @current { @step_back() }
}

// The tune that this dial had when it rested at this setting, during the present run.
spec fn Session.rested_on(self, dial: Dial, setting: Dials) -> Outcome? {
  turning.tune_among(@stops_of(dial), setting)
}

spec fn Session.still_sings(self, before: Draft) -> Bool {
  @current.outcome is :found(_) and @tune().notes == before.notes
}

// What Undo would show. Only claims and tests call this.
fn Session.after_undo(self) -> Song {
  var history = copy @history, shown = @current
  history.undo(edit shown)
  shown
}

// The typing that's under way, or else a new run of it.
fn Session.typing_or_new(self, seed: Int) -> Typing {
  if @run is some(:words(typed)) { typed } else { Typing(@current, seed) }
}

// The run that this dial is in the middle of, if it's in one.
fn Session.turning_of(self, dial: Dial) -> Turning? {
  match @run {
    some(:dial(turns) | :held_slider(turns, _)) if turns.dial == dial => turns
    else => none
  }
}

fn Session.turning_or_new(self, dial: Dial, seed: Int) -> Turning {
  @turning_of(dial) else Turning(dial, @current, seed)
}

// A dial that's in no run has rested only where it is.
fn Session.stops_of(self, dial: Dial) -> List<Outcome> {
  if @turning_of(dial) is some(turns) { turns.stops } else { [@current.outcome] }
}

// The favorite once this run has made this change.
fn Session.favorite_after(self, run: Run, changed: Song) -> Song? {
  proved require run.spares_locks(@tune(), changed.tune())
  claim if result is some(favorite) { is_behind(favorite, changed.tune()) }

  if changed == @current or run is :name(_, _) { return @favorite }
  :dial(turns) = run else return none
  if turns.dial is not :singers | :range | :voice(_) | :octave(_) { return none }
  if @favorite is none and @current.outcome is :found(_) { @current } else { @favorite }
}

// Makes a change in place of the step that its run has made so far, if that has made one.
fn Session.commit_in_run(edit self, take run: Run, take changed: Song) {
  proved require run.agrees_with(changed.tune())
  proved require run.spares_locks(@tune(), changed.tune())
  claim @current == old changed and @run == old run
  claim if @current != (old run).start() and (old run).start() == old @current {
    @after_undo() == old @current
  }

  @favorite = @favorite_after(run, changed)
  if @current != run.start() { @history.undo(edit @current) }
  if changed != @current { @history.record(replace(edit @current, changed)) }
  @run = run
}

// Makes a change as a step of its own, which ends any run.
fn Session.commit(edit self, take changed: Song) {
  @run = none
  if changed == @current { return }
  @favorite = none
  @history.record(replace(edit @current, changed))
}
