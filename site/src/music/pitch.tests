test "each distance up from middle C has its textbook name" {
  names = List.filled_by(13, semitones => "{interval(60, 60 + semitones).name}").join(" ")
  expect names
    == "unison second second third third fourth tritone fifth sixth sixth seventh seventh unison"
}

test "an interval is measured from the lower note, and a tenth counts as a third" {
  expect interval(67, 60) == :fifth
  expect interval(67, 72) == :fourth
  expect interval(60, 76) == :third
}

fn scale_from(start: Pitch, key: Key) -> Text {
  List.filled_by(12, up => start + up).filter(it => key.has(it)).map(it => key.spell(it)).join(" ")
}

test "scales are spelled as their key signatures have them" {
  expect scale_from(64, Key { home: :e, scale: :major }) == "E4 F♯4 G♯4 A4 B4 C♯5 D♯5"
  expect scale_from(55, Key { home: :g, scale: :minor }) == "G3 A3 B♭3 C4 D4 E♭4 F4"
  expect scale_from(58, Key { home: :b_flat, scale: :pentatonic }) == "B♭3 C4 D4 F4 G4"
}

test "the keys with the most sharps and flats are spelled as their signatures have them too" {
  expect scale_from(61, Key { home: :d_flat, scale: :major }) == "D♭4 E♭4 F4 G♭4 A♭4 B♭4 C5"
  expect scale_from(61, Key { home: :d_flat, scale: :minor }) == "C♯4 D♯4 E4 F♯4 G♯4 A4 B4"
  expect scale_from(51, Key { home: :e_flat, scale: :minor }) == "E♭3 F3 G♭3 A♭3 B♭3 C♭4 D♭4"
  expect scale_from(54, Key { home: :f_sharp, scale: :major }) == "F♯3 G♯3 A♯3 B3 C♯4 D♯4 E♯4"
  expect scale_from(56, Key { home: :a_flat, scale: :minor }) == "G♯3 A♯3 B3 C♯4 D♯4 E4 F♯4"
  expect scale_from(59, Key { home: :b, scale: :major }) == "B3 C♯4 D♯4 E4 F♯4 G♯4 A♯4"
}

test "a seven-note scale climbs the staff one step at a time" {
  key = Key { home: Home.all[each(0..12)], scale: each(Scale.major, Scale.minor) }
  steps =
    List.filled_by(36, up => lowest + up).filter(it => key.has(it)).map(it => key.staff_step(it))
  for i in 1..steps.size { expect steps[i] == steps[i - 1] + 1 }
}

expect c_major.staff_step(60) == 0
expect c_major.staff_step(77) == 10
