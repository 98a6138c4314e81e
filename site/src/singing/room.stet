// A little reverberation, by Schroeder's method: several echoes side by side, and then one that
// smears them together.

type Delay { samples: List<F64>, at: Int = 0 }

fn Delay.new(seconds: F64, rate: F64) -> Delay {
  Delay { samples: List.filled((seconds * rate).to_int_clamped(1, 100_000), 0.0) }
}

// Returns what went in one delay ago, and feeds a share of that back in.
fn Delay.pass(edit self, input: F64, feedback: F64) -> F64 {
  delayed = @samples[@at]

  // The tiny offset keeps a dying echo out of the subnormal numbers, which are very slow.
  @samples[@at] = input + feedback * delayed + 1e-20
  @at = (@at + 1) % @samples.size
  delayed
}

pub type Room { echoes: List<Delay>, smear: Delay }

// Two rooms of slightly different sizes make a stereo pair.
pub fn Room.new(size: F64, rate: F64) -> Room {
  Room {
    echoes: [0.0253, 0.0297, 0.0331, 0.0371, 0.0411, 0.0437].map(
      seconds => Delay(seconds * size, rate)
    ),
    smear: Delay(0.005 * size, rate),
  }
}

pub fn Room.pass(edit self, dry: F64) -> F64 {
  var echoed = 0.0
  for edit echo in @echoes { echoed += echo.pass(dry, 0.76) }
  wet = 0.75 * @smear.pass(echoed, 0.5) - 0.5 * echoed
  dry + 0.055 * wet
}
