import ../helpers { broken_chord }
import ./ear { heard }

test "each singer goes round twice, and the last one finishes alone" {
  file = record(broken_chord(), rate: 12_000)
  expect file.le32(4) == u32(file.size - 8) and file.le32(40) == u32(file.size - 44)

  both_sides = List.filled_by((file.size - 44) / 4, frame => {
    [44, 46].sum(side => F64(i16.wrap(file.le16(side + 4 * frame) else 0))) / 32767.0
  })

  expect heard(both_sides) == [[60], [60, 64], [64, 67], [60, 67], [60, 64], [64, 67], [67]]
}
