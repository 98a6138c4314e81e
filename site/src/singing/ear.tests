// Listens to samples, for the tests of the sound.
import math { tau }

pub const rate = 12000.0

pub fn hertz_of(pitch: Int) -> F64 { 261.626 * 1.059463.pow(F64(pitch - 60)) }

// The amplitude of one frequency in some samples.
pub fn strength(samples: [F64], hertz: F64) -> F64 {
  var across = 0.0, up = 0.0
  for i, sample in samples {
    across += sample * (tau * hertz * F64(i) / rate).cos()
    up += sample * (tau * hertz * F64(i) / rate).sin()
  }

  2.0 * across.hypot(up) / F64(samples.size)
}

// For each stretch of `span`, the pitches in the octave from middle C that sound early in it.
pub fn heard(samples: [F64], span: Duration = 2s) -> List<List<Int>> {
  octave = List.filled_by(12, up => 60 + up)
  size = span.ms() * 12
  List.filled_by(samples.size / size, stretch => {
    early = samples[stretch * size + 2400..stretch * size + 5400]
    octave.filter(pitch => strength(early, hertz_of(pitch)) > 0.04)
  })
}
