// Reads a round as a singer does, and says what to aim for at each moment.
import ../music/ending { Ending }
import ../music/pitch { Pitch }
import ../music/round { Round }
import ./synthesizer { Aim }
import ./vowels { Vowel }

// With no ending, the singers go round for ever.
pub type Part { pub readonly round: Round, ending: Ending?, sounds: List<(Vowel, Vowel)> }
  claim if @ending is some(close) { close.is_sung_in(@round) }

pub fn Part.new(finished: Round, ends: Bool = false) -> Part {
  claim result.round == finished
  claim if ends { result.ending == Ending.of(finished) } else { result.ending is none }

  Part {
    round: finished,
    ending: if ends { Ending.of(finished) } else { none },
    sounds: finished.draft.verse.syllables.map(it => vowels.guess(it.text)),
  }
}

pub fn Part.first_tick(self) -> F64 { F64(@round.draft.notes[0].start) }

pub fn Part.pace(self) -> F64 { @round.draft.dials.ticks_per_second() }

pub fn Part.aim(self, singer: Int, tick: F64) -> Aim? {
  // A singer never aims at any pitch but the score's at that moment, in their octave and range.
  // The score stands still once the last chord has begun.
  claim if result is some(aimed) {
    tick.floor().to_int() is some(whole)
      and @round.sung_by(singer, min(whole, @ending?.begins else whole)) is some(i)
      and aimed.pitch == @round.draft.dials.sung(singer, @round.draft.notes[i].pitch)
      and @round.draft.dials.voice(singer).low
        <= aimed.pitch
        <= @round.draft.dials.voice(singer).high
  }

  // Each singer sings from when they come in until the one moment at which they all stop.
  claim if tick.floor().to_int() is some(whole) {
    (result is not none)
      == (singer < @round.draft.dials.singers
        and whole >= round.comes_in_at(@round.draft, singer)
        and (@ending is not some(close) or whole < close.stops))
  }

  // Through the hold they sing the ending's chord, which is what's printed, and never dip.
  claim if @ending is some(close)
      and tick.floor().to_int() is some(whole)
      and result is some(aimed) {
    if whole >= close.begins {
      aimed.pitch == close.chord[singer].pitch and aimed.loudness >= 0.8
    }
  }

  tune = @round.draft
  now = try tick.floor().to_int()
  if @ending is some(close) and now >= close.stops { return none }

  place = min(now, @ending?.begins else now)
  position = try @round.sung_by(singer, place)
  note = tune.notes[position]
  syllable = tune.verse.syllables[position]
  began = place - (place - tune.dials.ticks_behind(singer) - note.start).floor_mod(tune.lap())

  // A singer's last note is a long one from its start, so nothing breaks it as the chord begins.
  (is_last, ends) = match @ending {
    some(close) if close.begins < began + note.length => (true, close.stops)
    else => (false, began + note.length)
  }

  seconds_held = (tick - F64(began)) / @pace()
  seconds_left = (F64(ends) - tick) / @pace()
  seconds = F64(note.length) / @pace()

  // The voice dips between syllables, and stops for a breath at the end of a line.
  (pause, dip) = if syllable.after == :line { (0.16, 0.0) } else { (0.055, 0.15) }
  is_pausing = not is_last and seconds_left < min(pause, seconds / 3.0)
  loudness = if is_pausing { dip } else if syllable.is_stressed { 1.0 } else { 0.8 }

  // The vowel closes as the note ends, however long it has been held.
  (opening, closing) = @sounds[position]
  closed = ((0.45 - seconds_left / seconds) / 0.35).clamp(0.0, 1.0)
  Aim {
    pitch: Pitch(tune.dials.sung(singer, note.pitch)),
    mouth: opening.formants().toward(closing.formants(), closed),
    loudness,
    seconds_held,
  }
}
