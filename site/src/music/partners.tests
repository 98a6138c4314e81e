import ../helpers { seeds }
import ./dials { Voice }

test "a note meets those one gap ahead and behind, round the circle" {
  tune = seeds("*a b *c *d *e", Dials { singers: 2, gap: 1, meter: :waltzing })
  expect strong(tune).map(met => met.map(it => it.note)) == [[2, 4], [], [0, 3], [2, 4], [0, 3]]
  expect of(tune)[1].map(it => it.note) == [2, 4]
}

test "a note that's held for longer than the gap meets itself" {
  tune = seeds("*a *b *c", Dials { singers: 2, gap: 1, meter: :waltzing })
  expect strong(tune)[2].map(it => it.note) == [0, 1, 2]
}

test "two notes meet once for each way in which their singers' octaves differ" {
  trio =
    Dials { gap: 1, meter: :waltzing }.with_voice(2, Voice { low: 45, high: 62, octave: :lower })
  tune = seeds("*a *b *c *d *e *f", trio)

  // The third singer is always the one who's behind, and two bars behind the first.
  expect strong(tune)[2].map(it => (it.note, it.octaves_above)).sorted()
    == [(0, 1), (1, 0), (1, 1), (3, -1), (3, 0), (4, -1)]
}
