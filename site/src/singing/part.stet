// Reads a round as a singer does, and says what to aim for at each moment.
import ../music/pitch { Pitch }
import ../music/round { Round }
import ./voice { Aim }
import ./vowels { Vowel }

// With no `laps`, the singers go round for ever.
pub type Part { pub readonly round: Round, laps: Int?, sounds: List<(Vowel, Vowel)> }

pub fn Part.new(finished: Round, laps: Int? = none) -> Part {
  Part {
    round: finished,
    laps,
    sounds: finished.draft.verse.syllables.map(it => vowels.guess(it.text)),
  }
}

pub fn Part.first_tick(self) -> F64 { F64(@round.draft.notes[0].start) }

pub fn Part.pace(self) -> F64 { @round.draft.dials.ticks_per_second() }

pub fn Part.aim(self, singer: Int, tick: F64) -> Aim? {
  // A singer never aims at any pitch but the score's at that moment, in their octave and range.
  claim if result is some(aimed) {
    tick.floor().to_int() is some(whole)
      and @round.sung_by(singer, whole) is some(i)
      and aimed.pitch == @round.draft.dials.sung(singer, @round.draft.notes[i].pitch)
      and @round.draft.dials.voice(singer).low
        <= aimed.pitch
        <= @round.draft.dials.voice(singer).high
  }

  tune = @round.draft
  position = try @round.sung_by(singer, try tick.floor().to_int())
  own_tick = tick - F64(tune.dials.entry(singer))
  if @laps is some(laps) and own_tick >= @first_tick() + F64(laps * tune.lap()) { return none }

  note = tune.notes[position]
  syllable = tune.verse.syllables[position]
  seconds_held = (own_tick - F64(note.start)) % F64(tune.lap()) / @pace()
  seconds = F64(note.length) / @pace()

  // The voice dips between syllables, and stops for a breath at the end of a line.
  (pause, dip) = if syllable.after == :line { (0.16, 0.0) } else { (0.055, 0.15) }
  is_pausing = seconds - seconds_held < min(pause, seconds / 3.0)
  loudness = if is_pausing { dip } else if syllable.is_stressed { 1.0 } else { 0.8 }

  (opening, closing) = @sounds[position]
  closed = ((seconds_held / seconds - 0.55) / 0.35).clamp(0.0, 1.0)
  Aim {
    pitch: Pitch(tune.dials.sung(singer, note.pitch)),
    mouth: opening.formants().toward(closing.formants(), closed),
    loudness,
    seconds_held,
  }
}
