// Pitches, the intervals between them, and the keys that give them names.
import json { Json }

// Pitches are MIDI's numbers, which count semitones. These run from a bass's G2 to a child's A5.
pub const lowest = 43
pub const highest = 81
pub const octave = 12
const middle_c = 60

pub type Pitch = Int where lowest <= it <= highest

// A written pitch, or one that's an octave from it, which may be beyond any voice.
pub type Sung = Int where lowest - octave <= it <= highest + octave

pub table Interval | label: Str | phrase: Str {
  unison           | "Unisons"  | "a unison or octave"
  second           | "Seconds"  | "a second"
  third            | "Thirds"   | "a third"
  fourth           | "Fourths"  | "a fourth"
  tritone          | "Tritones" | "a tritone"
  fifth            | "Fifths"   | "a fifth"
  sixth            | "Sixths"   | "a sixth"
  seventh          | "Sevenths" | "a seventh"
}

pub Interval is Json

// The fewest and most semitones in each interval.
table span(heard: Interval) -> (Int, Int) {
  :unison  => (0, 0)
  :second  => (1, 2)
  :third   => (3, 4)
  :fourth  => (5, 5)
  :tritone => (6, 6)
  :fifth   => (7, 7)
  :sixth   => (8, 9)
  :seventh => (10, 11)
}

// An interval is measured up from the lower note, and whole octaves don't count.
pub fn interval(one: Int, other: Int) -> Interval {
  claim span(result).0 <= (max(one, other) - min(one, other)) % 12 <= span(result).1

  match (one - other).abs() % octave {
    0 => :unison
    1 | 2 => :second
    3 | 4 => :third
    5 => :fourth
    6 => :tritone
    7 => :fifth
    8 | 9 => :sixth
    else => :seventh
  }
}

// The twelve home notes, a semitone apart. `major` and `minor` count the sharps in that key's
// signature, and are negative for flats.
pub table Home | above_c: Int | major: Int | minor: Int {
  c            | 0            | 0          | -3
  d_flat       | 1            | -5         | 4
  d            | 2            | 2          | -1
  e_flat       | 3            | -3         | -6
  e            | 4            | 4          | 1
  f            | 5            | -1         | -4
  f_sharp      | 6            | 6          | 3
  g            | 7            | 1          | -2
  a_flat       | 8            | -4         | 5
  a            | 9            | 3          | 0
  b_flat       | 10           | -2         | -5
  b            | 11           | 5          | 2
}

pub type Scale = major | minor | pentatonic

pub data Key { home: Home, scale: Scale }

pub Home is Json
pub Scale is Json
pub Key is Json

pub const c_major = Key { home: :c, scale: :major }

pub fn Key.home_letter(self) -> Text { @letter(middle_c + @home.above_c) }

pub fn Key.label(self) -> Text { "{@home_letter()} {@scale.name}" }

pub fn Key.moved(self, semitones: Int) -> Key {
  claim result.scale == @scale
  claim result.home.above_c == (@home.above_c + semitones).floor_mod(12)

  Key { ..self, home: Home.all[(@home.above_c + semitones).floor_mod(octave)] }
}

// How many semitones a pitch is above the nearest home note below it.
pub fn Key.above_home(self, pitch: Pitch) -> Int { (pitch - @home.above_c) % octave }

pub fn Key.has(self, pitch: Pitch) -> Bool {
  semitones = @above_home(pitch)
  match @scale {
    :major => semitones is 0 | 2 | 4 | 5 | 7 | 9 | 11
    :minor => semitones is 0 | 2 | 3 | 5 | 7 | 8 | 10
    :pentatonic => semitones is 0 | 2 | 4 | 7 | 9
  }
}

const with_sharps: List<Text> = ["C", "C♯", "D", "D♯", "E", "F", "F♯", "G", "G♯", "A", "A♯", "B"]
const with_flats: List<Text> = ["C", "D♭", "D", "E♭", "E", "F", "G♭", "G", "A♭", "A", "B♭", "B"]

// A pitch's name without its octave, such as "F♯".
pub fn Key.letter(self, pitch: Sung) -> Text {
  sharps = if @scale == :minor { @home.minor } else { @home.major }

  // A signature's sixth sharp or flat falls on a white key.
  match (sharps, pitch % octave) {
    (6, 5) => "E♯"
    (-6, 11) => "C♭"
    (_, above_c) => if sharps < 0 { with_flats[above_c] } else { with_sharps[above_c] }
  }
}

// A pitch's full name, in which middle C is "C4".
pub fn Key.spell(self, pitch: Sung) -> Text { "{@letter(pitch)}{@octave_number(pitch)}" }

// The number goes with the letter, so C♭4 is just below middle C.
fn Key.octave_number(self, pitch: Sung) -> Int {
  if @letter(pitch) == "C♭" { pitch / octave } else { pitch / octave - 1 }
}

// How many lines and spaces a pitch is written above middle C. The even steps are lines.
pub fn Key.staff_step(self, pitch: Pitch) -> Int {
  letter = "CDEFGAB".bytes.find(@letter(pitch)[0]) else panic("every name begins with a letter")
  (@octave_number(pitch) - 4) * 7 + letter
}
