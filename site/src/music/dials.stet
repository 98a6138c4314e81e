// Everything that a family sets, apart from the words, the names and the locks.
import json { Json }
import ./pitch { Interval, Key, Pitch, Sung }

// Time is counted in ticks. In every meter there are this many from one strong beat to the next,
// a span that's called a foot, as it is in verse.
pub const foot = 24

// The strong beats are the first and third of 4/4, the first of 3/4, and the first and fourth of
// 6/8. `feet` counts them in a bar, and `quarter` is the ticks in a quarter note.
pub table Meter | label: Str | feel: Str | feet: Int | quarter: Int {
  walking       | "4/4"      | "Walk"    | 2         | 12
  waltzing      | "3/4"      | "Waltz"   | 1         | 8
  skipping      | "6/8"      | "Skip"    | 2         | 16
}

pub const most_singers = 4

pub type Singers = Int where 2 <= it <= most_singers
pub type Gap = Int where 1 <= it <= 4
pub type Amount = Int where 0 <= it <= 4
pub type Tempo = Int where 60 <= it <= 160

// Where a singer sings the written tune. `shift` counts octaves up.
pub table Octave | label: Str   | shift: Int {
  as_written     | "As written" | 0
  lower          | "Lower"      | -1
  higher         | "Higher"     | 1
}

// `low` and `high` are pitches that are really sung, whatever the octave.
pub data Voice { low: Pitch, high: Pitch, octave: Octave } where low <= high

pub data Dials {
  singers: Singers = 3,
  // How many bars each singer waits after the one before.
  gap: Gap = 2,
  // The shared range, for the singers who have no voice of their own.
  low: Pitch = 60,
  high: Pitch = 74,
  // A singer who's dropped keeps their place here.
  voices: [Voice?; most_singers] = [none; most_singers],
  allowed: List<Interval> = [:unison, :third, :fourth, :fifth, :sixth],
  key: Key = Key { home: :d, scale: :major },
  meter: Meter = :walking,
  leaps: Amount = 1,
  bounce: Amount = 1,
  // In quarter notes a minute.
  tempo: Tempo = 112,
} where low <= high

pub Meter is Json
pub Octave is Json
pub Voice is Json
pub Dials is Json

pub fn Dials.bar_ticks(self) -> Int { @meter.feet * foot }

pub fn Dials.ticks_per_second(self) -> F64 { F64(@tempo * @meter.quarter) / 60.0 }

// How far a singer is behind the leader, who is singer 0.
pub fn Dials.ticks_behind(self, singer: Int) -> Int { singer * @gap * @bar_ticks() }

// A singer's own voice, or else the shared one.
pub fn Dials.voice(self, singer: Int) -> Voice {
  @voices[singer] else Voice { low: @low, high: @high, octave: :as_written }
}

pub fn Dials.with_voice(self, singer: Int, own: Voice?) -> Dials {
  var changed = self
  changed.voices[singer] = own
  changed
}

pub fn Dials.everyone(self) -> List<Int> { List.filled_by(@singers, singer => singer) }

// What a singer really sings for a written pitch.
pub fn Dials.sung(self, singer: Int, written: Pitch) -> Sung {
  claim result == match @voices[singer]?.octave {
    some(:lower) => written - 12
    some(:higher) => written + 12
    else => written
  }

  written + pitch.octave * @voice(singer).octave.shift
}

pub fn Dials.can_sing(self, singer: Int, written: Pitch) -> Bool {
  claim result == match @voices[singer] {
    some(own) => own.low <= @sung(singer, written) <= own.high
    none => @low <= written <= @high
  }

  @voice(singer).low <= @sung(singer, written) <= @voice(singer).high
}

// Whether a written pitch is within everyone's reach.
pub fn Dials.reaches(self, written: Pitch) -> Bool {
  claim result == every singer in 0..@singers { @can_sing(singer, written) }

  for singer in 0..@singers {
    if not @can_sing(singer, written) { return false }
  }

  true
}

// The written pitches that are within everyone's reach, from the lowest up.
pub fn Dials.reach(self) -> List<Pitch> {
  claim every written: Pitch { result.has(written) == @reaches(written) }

  var pitches = List<Pitch>()
  for candidate in pitch.lowest..=pitch.highest {
    if @reaches(candidate) { pitches.push(candidate) }
  }

  pitches
}

// Those of them that are in the key.
pub fn Dials.scale(self) -> List<Pitch> { @reach().filter(written => @key.has(written)) }

// The ends of everyone's reach. If there's none, the shared range stands in, so that a stuck song
// still has a staff.
pub fn Dials.compass(self) -> (Pitch, Pitch) {
  pitches = @reach()
  if pitches.is_empty() { (@low, @high) } else { (pitches[0], pitches[pitches.size - 1]) }
}

pub fn Dials.is_range_shared(self) -> Bool { @voices[..@singers].has(none) }

// This takes pitches as they're sung, since an octave can turn a fifth into a fourth.
pub fn Dials.allows(self, one: Int, other: Int) -> Bool { @allowed.has(pitch.interval(one, other)) }

expect Dials {}.scale() == [61, 62, 64, 66, 67, 69, 71, 73, 74]

test "the shared range limits only those who sing in it, and a dropped singer limits nothing" {
  deep = Voice { low: 45, high: 57, octave: :lower }
  trio = Dials { low: 67 }.with_voice(2, deep)
  expect trio.reach() == [67, 68, 69]
  expect Dials { ..trio, singers: 2 }.reach() == [67, 68, 69, 70, 71, 72, 73, 74]
  expect trio.with_voice(0, deep).with_voice(1, deep).reach().first() == 57
  expect trio.with_voice(2, Voice { ..deep, octave: :as_written }).reach().is_empty()
}

test "the written tune stays within G2–A5, though the singers could go further" {
  high = Voice { low: 67, high: 81, octave: :lower }
  expect Dials { singers: 2 }.with_voice(0, high).with_voice(1, high).reach() == [79, 80, 81]
}

test "at a quarter note a second, a bar lasts as long as its time signature says" {
  (meter, seconds, strong_beats) =
    each((Meter.walking, 4.0, 2), (Meter.waltzing, 3.0, 1), (Meter.skipping, 3.0, 2))
  setting = Dials { meter, tempo: 60 }
  expect F64(setting.bar_ticks()) / setting.ticks_per_second() == seconds
  expect setting.bar_ticks() == strong_beats * foot
}
