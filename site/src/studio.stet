// The song that's being worked on. The rules for changing it are in session.stet.
import storage
import ./caret { Caret }
import ./keeping/saved { Saved }
import ./keeping/songbook
import ./music/dials { Dials }
import ./music/pitch { Pitch }
import ./music/verse { Verse }
import ./runs/turning { Dial }
import ./session { Session }
import ./song { Song }
import ./trouble

// Each tab works on its own song, and the next visit opens the one that was changed last.
live saved_here = storage.slot<Saved?>("song-in-tab", none, area: :tab)
live saved_last = storage.slot<Saved?>("song", none)

var work =
  Session(@saved_here.value?.song() else @saved_last.value?.song() else song.opening.song())

var last_caret = Caret("", 0)

// The song's verse as it was typed, with any stray spaces and stars.
var good_text = @work.tune().verse.typed()

pub live current = @work.shown()

// A drag can be taken back, though it's no step yet.
pub live can_undo = @work.history.can_undo() or @current != @work.current
pub live can_redo = @work.history.can_redo()
pub live offer = @work.offer()
pub live tune = @current.tune()
pub live finished = if @current.outcome is :found(round) { some(round) } else { none }
pub live locks = @tune.positions().filter(note => @tune.notes[note].is_locked())
pub live typed = @current.unfit_text else @good_text
pub live advice = @current.unfit_text.map(text => advice_on(text))

task save_changes {
  if @saved_here.value is none { @saved_here.set(@saved_last.value) }
  loop {
    last = @work.current
    await until @work.current != last

    // Another tab's song is about to be overwritten, and that tab may have been closed.
    @saved_last.read_again()
    if @saved_last.value != @saved_here.value and @saved_last.value is some(other) {
      songbook.put_away(other)
    }

    @saved_here.set(Saved.of(@work.current))
    @saved_last.set(@saved_here.value)
  }
}

pub fn shown_pitch(note: Int) -> Pitch? { @current.outcome.shown_pitch(note) }

pub fn open(take chosen: Song) {
  if chosen != @work.current { songbook.put_away(Saved.of(@work.current)) }
  @work.open(chosen)
  retype()
}

pub fn regrow() { @work.regrow(new_seed()) }

pub fn rename(title: Str) { @work.rename(title) }

pub fn name_singer(singer: Int, name: Str) { @work.name_singer(singer, name) }

pub fn type_verse(text: Str, caret_at: Int) {
  here = Caret(text, caret_at)

  // Wiping out several syllables may be a slip, so Undo has to be able to take back just that.
  wipes_out_words = verse.count_syllables(caret.typed_over(@typed, text)) > 1
  if wipes_out_words or not here.goes_on_from(@last_caret) { end_burst() }
  @last_caret = here

  words = Verse.parse(text) catch _ { return @work.hold_unfit_text(text, new_seed()) }
  @good_text = text
  @work.reword(words, verse.count_syllables(here.after), new_seed())
}

// A paste replaces all the selected syllables, even those that the pasted text spells the same.
pub fn paste_over(selected: Str) {
  if verse.count_syllables(selected) > 1 { end_burst() }
}

pub fn end_burst() { @work.end_burst() }

pub fn flip_stress(position: Int) {
  @work.flip_stress(position, new_seed())
  retype()
}

pub fn turn(dial: Dial, change: fn(edit Dials), is_passing: Bool = false) {
  var setting = copy @work.tune().dials
  change(edit setting)
  if is_passing {
    @work.pass(dial, setting, new_seed())
  } else {
    @work.turn(dial, setting, new_seed())
  }
}

pub fn set_own_range(singer: Int, low: Pitch, high: Pitch, is_preset: Bool, is_passing: Bool) {
  own = @work.voice_for(singer, low, high, is_preset)
  turn(:voice(singer), it => it.voices[singer] = own, is_passing: is_passing)
}

// Returns the reason if the move is refused.
pub fn move_tune(semitones: Int) -> Text? {
  if @work.move_tune(semitones) { none } else { trouble.refusal(@work.current, semitones) }
}

pub fn take_offer() { @work.take_offer() }

pub fn pin(note: Int, chosen: Pitch) { @work.pin(note, chosen, new_seed()) }

pub fn toggle_locks(notes: [Int]) { @work.toggle_locks(notes, new_seed()) }

pub fn toggle_bar(bar: Int) { @work.toggle_bar(bar, new_seed()) }

pub fn step_back() {
  if not @can_undo { return }
  @work.step_back()
  retype()
}

pub fn step_forward() {
  if not @can_redo { return }
  @work.step_forward()
  retype()
}

pub fn end_run() { @work.end_run() }

pub fn abandon_run() { @work.abandon_run() }

fn retype() { @good_text = @tune.verse.typed() }

fn advice_on(unfit_text: Str) -> Text {
  _ = Verse.parse(unfit_text) catch mistake { return mistake.advice() }

  // It was saved by an earlier version, which couldn't split it.
  "These words can be set now, as soon as you type in them."
}

fn new_seed() -> Int { Random.below(1_000_000_000) }
