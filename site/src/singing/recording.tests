import ../helpers { broken_chord, quartet, quartet_chords }
import ./ear { heard }

fn both_sides(file: [u8]) -> List<F64> {
  List.filled_by((file.size - 44) / 4, frame => {
    [44, 46].sum(side => F64(i16.wrap(file.le16(side + 4 * frame) else 0))) / 32767.0
  })
}

test "each singer goes round twice, and the last one finishes alone" {
  file = record(broken_chord(), rate: 12_000)
  expect file.le32(4) == u32(file.size - 8) and file.le32(40) == u32(file.size - 44)
  expect heard(both_sides(file)) == [[60], [60, 64], [64, 67], [60, 67], [60, 64], [64, 67], [67]]
}

test "four singers are recorded from the first upbeat, and none starts a third time round" {
  // The last one ends after 88 eighth notes, and the echo has two more to die away.
  file = record(quartet(), rate: 12_000)
  expect heard(both_sides(file), span: 500ms) == quartet_chords([0, 1, 2, 3], 90, laps: 2)
}
