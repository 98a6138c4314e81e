// The rules of a round. Only a Round can be sung or kept, and only this file can make one.
import ./dials { foot }
import ./draft { Draft, Note }
import ./pitch

pub type Round { pub readonly draft: Draft }
  claim keeps_the_rules(@draft)

pub spec fn keeps_the_rules(tune: Draft) -> Bool {
  is_in_range(tune) and fills_the_circle(tune) and harmonizes(tune)
}

spec fn is_in_range(tune: Draft) -> Bool {
  every note in tune.notes {
    every singer in 0..tune.dials.singers { tune.dials.can_sing(singer, note.pitch) }
  }
}

// Each note takes some time and lasts until the next, and the last leads back to the first.
spec fn fills_the_circle(tune: Draft) -> Bool {
  notes = tune.notes
  (every note in notes { note.length > 0 })
    and (every i in 1..notes.size { notes[i - 1].end() == notes[i].start })
    and notes[notes.size - 1].end() == notes[0].start + tune.lap()
}

// On each strong beat of one lap, every two singers agree.
spec fn harmonizes(tune: Draft) -> Bool {
  every beat in 0..tune.feet() {
    every second in 1..tune.dials.singers {
      every first in 0..second { agree(tune, beat, first, second) }
    }
  }
}

fn agree(tune: Draft, beat: Int, first: Int, second: Int) -> Bool {
  setting = tune.dials
  (ahead, behind) =
    (beat * foot - setting.ticks_behind(first), beat * foot - setting.ticks_behind(second))
  tune.notes.all(
    one => not tune.sounds(one, ahead)
      or tune.notes.all(
        other => not tune.sounds(other, behind)
          or setting.allows(setting.sung(first, one.pitch), setting.sung(second, other.pitch))
      )
  )
}

pub fn Round.of(tune: Draft) -> Round? {
  claim (result is not none) == keeps_the_rules(tune)
  claim if result is some(round) { round.draft == tune }

  notes = tune.notes
  if not notes.all(note => tune.dials.reaches(note.pitch) and note.length > 0) { return none }
  for i in 1..notes.size {
    if notes[i - 1].end() != notes[i].start { return none }
  }

  if notes[notes.size - 1].end() != notes[0].start + tune.lap() { return none }
  for beat in 0..tune.feet() {
    for second in 1..tune.dials.singers {
      for first in 0..second {
        if not agree(tune, beat, first, second) { return none }
      }
    }
  }

  Round { draft: tune }
}

// The tick of a singer's first note, which may be an upbeat.
pub spec fn comes_in_at(tune: Draft, singer: Int) -> Int {
  singer * tune.dials.gap * tune.dials.meter.feet * foot + tune.notes[0].start
}

// The position of the note that a singer is on, or none if they haven't come in.
pub fn Round.sung_by(self, singer: Int, tick: Int) -> Int? {
  claim (result is not none)
    == (singer < @draft.dials.singers and tick >= comes_in_at(@draft, singer))
  claim if result is some(i) {
    @draft.sounds(@draft.notes[i], tick - @draft.dials.ticks_behind(singer))
  }

  own_tick = tick - @draft.dials.ticks_behind(singer)
  if singer >= @draft.dials.singers or own_tick < @draft.notes[0].start { return none }
  @draft.note_at(own_tick)
}

// Whether a singer is on this note at this tick, after going round `laps` times already. This is
// worded from the singer's side, and shares no arithmetic with the check above.
spec fn is_singing(tune: Draft, singer: Int, laps: Int, note: Note, tick: Int) -> Bool {
  bars_gone = singer * tune.dials.gap + laps * tune.bars
  begins = bars_gone * tune.dials.meter.feet * foot + note.start
  begins <= tick < begins + note.length
}

// However long they go on, no two singers ever meet on a strong beat at a forbidden interval.
pub proof fn nobody_ever_clashes(
  round: Round,
  beat: Int,
  first: Int,
  first_laps: Int,
  one: Note,
  second: Int,
  second_laps: Int,
  other: Note,
) {
  require 0 <= first < second < round.draft.dials.singers
  require round.draft.notes.has(one) and round.draft.notes.has(other)
  require is_singing(round.draft, first, first_laps, one, beat * foot)
  require is_singing(round.draft, second, second_laps, other, beat * foot)

  spec setting = round.draft.dials
  claim setting.allowed.has(
    pitch.interval(setting.sung(first, one.pitch), setting.sung(second, other.pitch))
  )

  // Wind the clock back to the same place in the leader's first lap, which was checked.
  tune = round.draft
  wound = beat.floor_div(tune.feet())
  checked = beat.floor_mod(tune.feet())
  prove agree(tune, checked, first, second)
  singing_is_heard(tune, first, first_laps - wound, one, checked)
  singing_is_heard(tune, second, second_laps - wound, other, checked)
}

// The same, for the notes that `sung_by` finds.
pub proof fn sung_notes_agree(
  round: Round,
  tick: Int,
  first: Int,
  one: Int,
  second: Int,
  other: Int,
) {
  spec tune = round.draft

  require 0 <= first < second < tune.dials.singers and tick.floor_mod(foot) == 0
  require round.sung_by(first, tick) == one and round.sung_by(second, tick) == other

  claim tune.dials.allows(
    tune.dials.sung(first, tune.notes[one].pitch),
    tune.dials.sung(second, tune.notes[other].pitch),
  )

  (ahead, behind) = (tune.notes[one], tune.notes[other])
  first_laps = (tick - tune.dials.ticks_behind(first) - ahead.start).floor_div(tune.lap())
  second_laps = (tick - tune.dials.ticks_behind(second) - behind.start).floor_div(tune.lap())
  nobody_ever_clashes(
    round,
    tick.floor_div(foot),
    first,
    first_laps,
    ahead,
    second,
    second_laps,
    behind,
  )
}

proof fn singing_is_heard(tune: Draft, singer: Int, laps: Int, note: Note, beat: Int) {
  require 0 <= singer < tune.dials.singers and 0 <= beat < tune.feet()
  require is_singing(tune, singer, laps, note, beat * foot)
  claim tune.sounds(note, beat * foot - tune.dials.ticks_behind(singer))

  into_note = beat * foot - tune.dials.ticks_behind(singer) - note.start - laps * tune.lap()
  prove 0 <= into_note < note.length
  whole_laps_drop_out(laps, tune.lap(), into_note)
}

proof fn whole_laps_drop_out(laps: Int, lap: Int, rest: Int) {
  require lap > 0 and rest >= 0
  claim (laps * lap + rest).floor_mod(lap) <= rest
}
