import ../helpers { broken_chord, quartet, quartet_chords, with_dad }
import ../song
import ./ear { heard, hertz_of, rate, strength }

// Returns the next stretch of sound, with its two sides added together.
fn listen(edit singers: Choir, bars: Int) -> List<F64> {
  var block = List.filled(120, F32(0.0)), samples = List<F64>()
  for _ in 0..bars * 400 {
    singers.fill(edit block)
    for i in 0..60 { samples.push(F64(block[2 * i] + block[2 * i + 1])) }
  }

  samples
}

test "the singers come in a gap apart, and go on round" {
  var singers = Choir(rate)
  singers.follow(:sing(Part(broken_chord()), []))
  expect heard(listen(edit singers, 5)) == [[60], [60, 64], [64, 67], [60, 67], [60, 64]]
}

test "four singers each come in on the upbeat, and keep an uneven rhythm past the wrap" {
  var singers = Choir(rate)
  singers.follow(:sing(Part(quartet()), []))
  expect heard(listen(edit singers, 16), span: 500ms) == quartet_chords([0, 1, 2, 3], 64)
}

test "muting any one of four singers leaves just the other three" {
  muted = each(0..4)
  var singers = Choir(rate)
  singers.follow(:sing(Part(quartet()), [muted]))
  expect heard(listen(edit singers, 8), span: 500ms)
    == quartet_chords([0, 1, 2, 3].filter(singer => singer != muted), 32)
}

// The examples are in 4/4, 6/8 and 3/4. Their ticks a second, and the seconds that the last singer
// waits, are worked out by hand from their dials.
test "the last singer of each example waits in silence, and then sings every note on time" {
  (example, pace, wait) = each((0, 22.4, 8.571), (1, 35.2, 8.182), (2, 16.0, 12.0))
  :found(finished) = song.examples[example].song().outcome else panic("the examples are rounds")
  tune = finished.draft
  var singers = Choir(rate)
  singers.follow(:sing(Part(finished), List.filled_by(tune.dials.singers - 1, singer => singer)))
  samples = listen(edit singers, 15)
  expect between(samples, 0.0, wait - 0.01).all(sample => sample.abs() < 0.001)

  var begins = wait
  for note in tune.notes {
    seconds = F64(note.length) / pace
    held = between(samples, begins + 0.06, begins + min(seconds, 0.35))
    loudest = [-2, -1, 0, 1, 2].max_by(off => strength(held, hertz_of(note.pitch + off)))
    expect loudest == 0 and strength(held, hertz_of(note.pitch)) > 0.04
    begins += seconds
  }
}

test "a singer who's an octave lower comes in on F♯3, while the others are on A4 and F♯4" {
  (singer, sung) = each((0, 69), (1, 66), (2, 54))
  var singers = Choir(rate)
  singers.follow(:sing(Part(with_dad()), [0, 1, 2].filter(other => other != singer)))
  held = between(listen(edit singers, 5), 8.65, 8.9)
  expect strength(held, hertz_of(sung)) > 0.04 and strength(held, hertz_of(sung - 12)) < 0.01
}

fn between(samples: [F64], from_seconds: F64, to_seconds: F64) -> [F64] {
  from = (from_seconds * rate).to_int_clamped(0, samples.size)
  samples[from..(to_seconds * rate).to_int_clamped(0, samples.size)]
}

test "a muted singer drops out, and the others keep their place" {
  var singers = Choir(rate)
  singers.follow(:sing(Part(broken_chord()), []))
  _ = listen(edit singers, 2)
  singers.follow(:sing(Part(broken_chord()), [0]))
  expect heard(listen(edit singers, 2)) == [[64], [67]]
}

test "after a rest the round starts from the top" {
  var singers = Choir(rate)
  singers.follow(:sing(Part(broken_chord()), []))
  _ = listen(edit singers, 2)
  singers.follow(:rest)
  expect heard(listen(edit singers, 1)) == [[]]
  singers.follow(:sing(Part(broken_chord()), []))
  expect heard(listen(edit singers, 1)) == [[60]]
}

test "a hum is one short note" {
  var singers = Choir(rate)
  singers.follow(:hum(69))
  expect heard(listen(edit singers, 2)) == [[69], []]
}
