import ../helpers { broken_chord, off_beat, opening_tune, quartet, quartet_chords, with_dad }
import ./ear { heard, hertz_of, strength }

fn both_sides(file: [u8]) -> List<F64> {
  List.filled_by((file.size - 44) / 4, frame => {
    [44, 46].sum(side => F64(i16.wrap(file.le16(side + 4 * frame) else 0))) / 32767.0
  })
}

fn held(chord: List<Int>, spans: Int) -> List<List<Int>> { List.filled(spans, chord) }

test "nobody drops out, and they hold the last singer's last note together for two bars" {
  file = record(broken_chord(), rate: 12_000)
  expect file.le32(4) == u32(file.size - 8) and file.le32(40) == u32(file.size - 44)
  expect heard(both_sides(file))
    == [[60], [60, 64], [64, 67], [60, 67], [60, 64], [64, 67], [60, 67], [60, 67]]
}

test "four singers are recorded from the first upbeat, and go on round until the chord" {
  // The last one reaches the last note after 85 eighth notes. The echo has two to die away.
  file = record(quartet(), rate: 12_000)
  expect heard(both_sides(file), span: 500ms)
    == quartet_chords([0, 1, 2, 3], 85) + held([60, 64, 67, 69], 16) + [[], []]
}

test "a clash on the last syllable passes, and the next strong beat's chord is held" {
  // The last syllable's D meets the leader's E from 13.33 seconds to 14.
  samples = both_sides(record(off_beat(last: 62), rate: 12_000))
  expect heard(samples[160_000..168_000], span: 500ms) == [[62, 64]]
  expect heard(samples[168_000..], span: 1s) == held([64, 67], 4) + [[]]
}

test "the opening song's chord sounds until 46.07 seconds, and the file lasts one more" {
  set_time_limit(2m)
  opening = Round.of(opening_tune()) else panic("the examples are rounds")
  samples = both_sides(record(opening, rate: 12_000))
  expect (F64(samples.size) / 12_000.0).to_fixed(2) == "47.07"
  expect heard(samples[499_900..], span: 500ms) == held([62, 66, 69], 9) + [[]]
}

test "a singer who's an octave lower is recorded there" {
  // He comes in after 8.57 seconds, and nobody else goes below middle C.
  samples = both_sides(record(with_dad(), rate: 12_000))
  expect [54, 66, 69].all(sung => strength(samples[103_800..106_800], hertz_of(sung)) > 0.04)
  expect strength(samples[1000..4000], hertz_of(54)) < 0.01

  // He holds D3 at the end.
  expect [50, 66, 69].all(sung => strength(samples[540_000..543_000], hertz_of(sung)) > 0.04)
}
