import ../helpers { broken_chord }
import ./ear { heard, rate }

// Returns the next stretch of sound, with its two sides added together.
fn listen(edit singers: Choir, bars: Int) -> List<F64> {
  var block = List.filled(120, F32(0.0)), samples = List<F64>()
  for _ in 0..bars * 400 {
    singers.fill(edit block)
    for i in 0..60 { samples.push(F64(block[2 * i] + block[2 * i + 1])) }
  }

  samples
}

test "the singers come in a gap apart, and go on round" {
  var singers = Choir(rate)
  singers.follow(:sing(Part(broken_chord()), []))
  expect heard(listen(edit singers, 5)) == [[60], [60, 64], [64, 67], [60, 67], [60, 64]]
}

test "a muted singer drops out, and the others keep their place" {
  var singers = Choir(rate)
  singers.follow(:sing(Part(broken_chord()), []))
  _ = listen(edit singers, 2)
  singers.follow(:sing(Part(broken_chord()), [0]))
  expect heard(listen(edit singers, 2)) == [[64], [67]]
}

test "after a rest the round starts from the top" {
  var singers = Choir(rate)
  singers.follow(:sing(Part(broken_chord()), []))
  _ = listen(edit singers, 2)
  singers.follow(:rest)
  expect heard(listen(edit singers, 1)) == [[]]
  singers.follow(:sing(Part(broken_chord()), []))
  expect heard(listen(edit singers, 1)) == [[60]]
}

test "a hum is one short note" {
  var singers = Choir(rate)
  singers.follow(:hum(69))
  expect heard(listen(edit singers, 2)) == [[69], []]
}
