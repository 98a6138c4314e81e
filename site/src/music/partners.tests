import ../helpers { seeds }
import ./dials { Dials }

test "a note meets those one gap ahead and behind, round the circle" {
  tune = seeds("*a b *c *d *e", Dials { singers: 2, gap: 1, meter: :waltzing })
  expect strong(tune) == [[2, 4], [], [0, 3], [2, 4], [0, 3]]
  expect of(tune)[1].map(it => it.note) == [2, 4]
}

test "a note that's held for longer than the gap meets itself" {
  tune = seeds("*a *b *c", Dials { singers: 2, gap: 1, meter: :waltzing })
  expect strong(tune)[2] == [0, 1, 2]
}
