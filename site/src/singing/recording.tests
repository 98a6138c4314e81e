import ../helpers { broken_chord, quartet, quartet_chords, with_dad }
import ./ear { heard, hertz_of, strength }

fn both_sides(file: [u8]) -> List<F64> {
  List.filled_by((file.size - 44) / 4, frame => {
    [44, 46].sum(side => F64(i16.wrap(file.le16(side + 4 * frame) else 0))) / 32767.0
  })
}

test "each singer goes round twice, and the last one finishes alone" {
  file = record(broken_chord(), rate: 12_000)
  expect file.le32(4) == u32(file.size - 8) and file.le32(40) == u32(file.size - 44)
  expect heard(both_sides(file)) == [[60], [60, 64], [64, 67], [60, 67], [60, 64], [64, 67], [67]]
}

test "four singers are recorded from the first upbeat, and none starts a third time round" {
  // The last one ends after 88 eighth notes, and the echo has two more to die away.
  file = record(quartet(), rate: 12_000)
  expect heard(both_sides(file), span: 500ms) == quartet_chords([0, 1, 2, 3], 90, laps: 2)
}

test "a singer who's an octave lower is recorded there" {
  // He comes in after 8.57 seconds, and nobody else goes below middle C.
  samples = both_sides(record(with_dad(), rate: 12_000))
  expect [54, 66, 69].all(sung => strength(samples[103_800..106_800], hertz_of(sung)) > 0.04)
  expect strength(samples[1000..4000], hertz_of(54)) < 0.01
}
