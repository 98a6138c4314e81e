// Everything that a family sets, apart from the words and the locks.
import json { Json }
import ./pitch { Interval, Key, Pitch }

// Time is counted in ticks. In every meter there are this many from one strong beat to the next,
// a span that's called a foot, as it is in verse.
pub const foot = 24

// The strong beats are the first and third of 4/4, the first of 3/4, and the first and fourth of
// 6/8. `feet` counts them in a bar, and `quarter` is the ticks in a quarter note.
pub table Meter | label: Str | feel: Str | feet: Int | quarter: Int {
  walking       | "4/4"      | "Walk"    | 2         | 12
  waltzing      | "3/4"      | "Waltz"   | 1         | 8
  skipping      | "6/8"      | "Skip"    | 2         | 16
}

pub const most_singers = 4

pub type Singers = Int where 2 <= it <= most_singers
pub type Gap = Int where 1 <= it <= 4
pub type Amount = Int where 0 <= it <= 4
pub type Tempo = Int where 60 <= it <= 160

pub data Dials {
  singers: Singers = 3,
  // How many bars each singer waits after the one before.
  gap: Gap = 2,
  low: Pitch = 60,
  high: Pitch = 74,
  allowed: List<Interval> = [:unison, :third, :fourth, :fifth, :sixth],
  key: Key = Key { home: :d, scale: :major },
  meter: Meter = :walking,
  leaps: Amount = 1,
  bounce: Amount = 1,
  // In quarter notes a minute.
  tempo: Tempo = 112,
} where low <= high

pub Meter is Json
pub Dials is Json

pub fn Dials.bar_ticks(self) -> Int { @meter.feet * foot }

pub fn Dials.ticks_per_second(self) -> F64 { F64(@tempo * @meter.quarter) / 60.0 }

// The tick at which a singer reaches the first bar. The leader is singer 0.
pub fn Dials.entry(self, singer: Int) -> Int { singer * @gap * @bar_ticks() }

pub fn Dials.reaches(self, sung: Pitch) -> Bool { @low <= sung <= @high }

pub fn Dials.allows(self, one: Pitch, other: Pitch) -> Bool {
  @allowed.has(pitch.interval(one, other))
}

// The notes of the key that the singers can reach, from the lowest up.
pub fn Dials.scale(self) -> List<Pitch> {
  var pitches = List<Pitch>()
  for candidate in @low..=@high {
    if @key.has(candidate) { pitches.push(candidate) }
  }

  pitches
}

expect Dials {}.scale() == [61, 62, 64, 66, 67, 69, 71, 73, 74]

test "at a quarter note a second, a bar lasts as long as its time signature says" {
  (meter, seconds, strong_beats) =
    each((Meter.walking, 4.0, 2), (Meter.waltzing, 3.0, 1), (Meter.skipping, 3.0, 2))
  setting = Dials { meter, tempo: 60 }
  expect F64(setting.bar_ticks()) / setting.ticks_per_second() == seconds
  expect setting.bar_ticks() == strong_beats * foot
}
