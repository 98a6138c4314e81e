import ../helpers { Shape, off_beat, verse_of }
import ../music/dials { Dials, Gap, Meter, Singers }
import ../music/draft { Draft }
import ../search/edits
import ../song

fn example(number: Int, setting: Dials? = none) -> Round {
  tune = song.examples[number].song().tune()
  Round.of(Draft { ..tune, dials: setting else tune.dials }) else panic("it should be a round")
}

fn aim_at(sung: Part, singer: Int, seconds: F64) -> Aim? {
  sung.aim(singer, sung.first_tick() + seconds * sung.pace())
}

fn pitches_at(sung: Part, seconds: F64) -> List<Text> {
  setting = sung.round.draft.dials
  setting.everyone()
    .filter_map(singer => aim_at(sung, singer, seconds))
    .map(aimed => setting.key.spell(aimed.pitch))
}

// What a singer aims for, every hundredth of a second.
fn aims(sung: Part, singer: Int, from: Int, to: Int) -> List<Aim> {
  List.filled_by(
    to - from,
    i => aim_at(sung, singer, F64(from + i) / 100.0) else panic("the singer has dropped out"),
  )
}

fn is_one_sound(held: [Aim]) -> Bool {
  held.all(it => it.pitch == held[0].pitch and it.loudness == held[0].loudness)
    and held[0].loudness >= 0.8
    and held.map(it => it.seconds_held).is_sorted()
}

test "the leader starts a third time round, over the others" {
  expect pitches_at(Part(example(0), ends: true), 34.29) == ["F♯4", "D5", "A4"]
}

test "each chord is one unbroken sound, and then everyone stops" {
  // The times are the first and last whole hundredths of a second within the hold.
  (finished, from, to, chord) = each(
    (example(0), 4179, 4607, "A4 F♯4 D4"),
    (example(0, setting: Dials { singers: 4 }), 4608, 5035, "A4 A4 F♯4 D4"),
    (example(0, setting: Dials { singers: 2, gap: 4, tempo: 60 }), 7800, 8599, "A4 D4"),
    (example(1), 2932, 3204, "E4 G4 E4 C4"),
    (example(2), 4550, 4849, "A4 F4 D5"),
  )
  sung = Part(finished, ends: true)
  expect pitches_at(sung, F64(from) / 100.0).join(" ") == chord
  expect finished.draft.dials.everyone()
    .all(singer => is_one_sound(aims(sung, singer, from, to + 1)))
  expect pitches_at(sung, F64(to + 1) / 100.0).is_empty()
}

test "someone who's partway through a note carries it on, without the breath that would end it" {
  // The leader's E ends a line. It runs from 12 seconds to 14, and the chord begins at 13.33.
  finished = off_beat(last: 60)
  expect is_one_sound(aims(Part(finished, ends: true), 0, 1200, 1733))
  expect not is_one_sound(aims(Part(finished), 0, 1200, 1400))
}

test "a vowel that glides stays open through the hold, and closes at the end" {
  sky = aims(Part(example(1), ends: true), 3, 2932, 3205)
  expect sky[..230].all(it => it.mouth == Vowel.father.formants())
  expect sky[sky.size - 1].mouth == Vowel.see.formants()
}

test "without an ending they keep going round" {
  expect pitches_at(Part(example(0)), each(50.0, 5000.0)).size == 3
}

test "any round is sung as ever until its last notes, which are unbroken" (
  shapes: List<Shape>,
  meter: Meter,
  singers: Singers,
  gap: Gap,
  seed: u8,
) {
  :found(finished) =
    edits.compose(verse_of(shapes), Dials { meter, singers, gap }, seed) else return
  (endless, sung, close) = (Part(finished), Part(finished, ends: true), Ending.of(finished))
  for hold in close.chord {
    singer = hold.singer

    // This steps back to where the held note began.
    var from = close.begins
    while endless.aim(singer, F64(from))?.seconds_held != 0.0 { from -= 1 }
    for tick in from - 100..from {
      expect sung.aim(singer, F64(tick) + 0.9) == endless.aim(singer, F64(tick) + 0.9)
    }

    held = List.filled_by(
      4 * (close.stops - from),
      i => sung.aim(singer, F64(from) + F64(i) / 4.0) else panic("the singer has dropped out"),
    )
    expect is_one_sound(held) and held[0].pitch == hold.pitch
    expect sung.aim(singer, F64(close.stops)) is none
  }
}
