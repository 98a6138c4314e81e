import ./dials { Dials, Voice }
import ./pitch { Pitch }
import ./verse { Verse }

const duet = Dials { singers: 2, gap: 1, meter: :waltzing, allowed: [:third, :fifth] }

// A waltz with one note to each bar.
fn slow_tune(pitches: List<Pitch>, setting: Dials = duet) -> Draft {
  notes = List.filled_by(pitches.size, i => Note {
    pitch: pitches[i],
    start: i * foot,
    length: foot,
    standing: :grown,
  })

  Draft { verse: Verse.parse("la ".repeat(notes.size)), dials: setting, bars: notes.size, notes }
}

fn is_round(tune: Draft) -> Bool { Round.of(tune) is not none }

test "a broken chord is a round, and a scale isn't" {
  expect is_round(slow_tune([60, 64, 67]))
  expect not is_round(slow_tune([60, 62, 64]))
}

test "a clash is found where the end wraps round to the start" {
  expect not is_round(slow_tune([60, 64, 67, 71]))
  expect is_round(slow_tune([60, 64, 67, 64]))
}

test "the first and third singers have to agree too" {
  expect not is_round(slow_tune([60, 64, 67, 64], setting: Dials { ..duet, singers: 3 }))
  expect is_round(slow_tune([60, 64, 67], setting: Dials { ..duet, singers: 3 }))
}

test "the range includes both of its ends, and nothing beyond" {
  expect is_round(slow_tune([60, 67], setting: Dials { ..duet, low: 60, high: 67 }))
  expect not is_round(slow_tune([60, 67], setting: Dials { ..duet, low: 61, high: 67 }))
  expect not is_round(slow_tune([60, 67], setting: Dials { ..duet, low: 60, high: 66 }))
}

test "each singer has to reach the notes in their own octave" {
  tune =
    slow_tune([60, 64], setting: duet.with_voice(1, Voice { low: 48, high: 52, octave: :lower }))
  expect is_round(Draft { ..tune, dials: Dials { ..tune.dials, allowed: [:third, :sixth] } })

  (low, high): (Pitch, Pitch) = each((49, 52), (48, 51), (60, 64))
  setting =
    Dials { ..duet, allowed: [:third, :sixth] }.with_voice(1, Voice { low, high, octave: :lower })
  expect not is_round(Draft { ..tune, dials: setting })
}

test "an octave can turn a fifth into a fourth, even between two singers who follow" {
  // Only the second and third singers are in different octaves and a bar apart.
  (lower, higher) =
    (Voice { low: 43, high: 81, octave: :lower }, Voice { low: 43, high: 81, octave: :higher })
  trio = Dials { ..duet, singers: 3, allowed: [:unison, :fifth] }
  expect is_round(slow_tune([60, 67], setting: trio))
  expect is_round(slow_tune([60, 67], setting: trio.with_voice(3, lower)))

  setting = trio.with_voice(2, each(lower, higher))
  expect not is_round(slow_tune([60, 67], setting: setting))
  expect is_round(slow_tune([60, 67], setting: Dials {
    ..setting,
    allowed: [:unison, :fourth, :fifth],
  }))
}

test "a note between strong beats is free, unless it's held over one" {
  var tune = slow_tune([60, 61, 64])
  tune.bars = 2
  tune.notes[0].length = 8
  tune.notes[1] = Note { pitch: 61, start: 8, length: 16, standing: :grown }
  tune.notes[2].start = 24
  expect is_round(tune)

  tune.notes[1].length = 24
  tune.notes[2] = Note { pitch: 64, start: 32, length: 16, standing: :grown }
  expect not is_round(tune)
}

test "notes can't leave a gap or overlap" {
  var tune = slow_tune([60, 64, 67])
  tune.notes[each(0..3)].length += each(-1, 1)
  expect not is_round(tune)
}
