// One synthesized singer. The voice is a stack of harmonics, each as loud as the mouth's resonances
// make it.
import math { tau }
import ../music/pitch { Pitch }
import ./vowels { Formants, Vowel }

const most_harmonics = 32
const highest_hertz = 5000.0
const silence = 0.0005

// What a singer is aiming at. The voice takes a moment to get there, as a real one does.
pub data Aim { pitch: Pitch, mouth: Formants, loudness: F64, seconds_held: F64 }

// A smaller singer has a larger `brightness`, which scales the resonances.
pub type Synthesizer {
  brightness: F64,
  vibrato_hertz: F64,
  pitch: F64 = 60.0,
  mouth: Formants = Vowel.father.formants(),
  loudness: F64 = 0.0,
  phase: F64 = 0.0,
  vibrato_phase: F64 = 0.0,
  strengths: List<F64> = List.filled(most_harmonics, 0.0),
}

pub fn Synthesizer.new(brightness: F64, vibrato_hertz: F64) -> Synthesizer {
  Synthesizer { brightness, vibrato_hertz }
}

// Fills `out` with the next few milliseconds. With no aim, the voice dies away.
pub fn Synthesizer.sing(edit self, aim: Aim?, rate: F64, edit out: [F64]) {
  seconds = F64(out.size) / rate
  @approach(aim, seconds)
  if @loudness < silence { return out.fill(0.0) }

  // Vibrato grows as a note is held.
  @vibrato_phase = (@vibrato_phase + tau * @vibrato_hertz * seconds) % tau
  depth = 0.25 * min(1.0, (aim?.seconds_held else 0.0) / 0.7)

  // Pitch 69 is the A of a tuning fork.
  hertz = 440.0 * 2.0.pow((@pitch + depth * @vibrato_phase.sin() - 69.0) / 12.0)
  @sound(@spectrum(hertz), tau * hertz / rate, edit out)
}

fn Synthesizer.approach(edit self, aim: Aim?, seconds: F64) {
  if aim is some(target) {
    // After a silence the voice starts on the note, and otherwise it slides there.
    is_fresh = @loudness < silence
    @pitch += (F64(target.pitch) - @pitch) * if is_fresh { 1.0 } else { ease(seconds, 0.014) }
    @mouth = @mouth.toward(target.mouth, if is_fresh { 1.0 } else { ease(seconds, 0.03) })
  }

  @loudness += ((aim?.loudness else 0.0) - @loudness) * ease(seconds, 0.025)
}

// The share of the remaining distance that's covered in this many seconds.
fn ease(seconds: F64, lag: F64) -> F64 { 1.0 - (-seconds / lag).exp() }

// The harmonics' strengths are scaled so that every vowel and pitch has the same power.
fn Synthesizer.spectrum(self, hertz: F64) -> List<F64> {
  raw = List.filled_by((highest_hertz / hertz).to_int_clamped(1, most_harmonics), i => {
    number = F64(i + 1)
    resonance(@mouth, hertz * number / @brightness) / number.pow(0.8)
  })

  scale = @loudness / raw.sum(strength => strength * strength).sqrt()
  raw.map(strength => strength * scale)
}

fn resonance(mouth: Formants, hertz: F64) -> F64 {
  chest = 0.3 * peak(hertz, 200.0, 200.0)
  chest
    + peak(hertz, mouth.first, 120.0)
    + 0.7 * peak(hertz, mouth.second, 140.0)
    + 0.35 * peak(hertz, mouth.third, 200.0)
}

fn peak(hertz: F64, center: F64, width: F64) -> F64 {
  distance = (hertz - center) / width
  1.0 / (1.0 + distance * distance)
}

// Each harmonic fades from its last strength to its next, so that there's no click between blocks.
fn Synthesizer.sound(edit self, next: [F64], phase_step: F64, edit out: [F64]) {
  for at in 0..out.size {
    share = F64(at + 1) / F64(out.size)
    @phase += phase_step

    // Each harmonic's sine follows from the two below it, which is much quicker than calling sin.
    doubled_cosine = 2.0 * @phase.cos()
    var below = 0.0, sine = @phase.sin(), sample = 0.0
    for i, strength in next {
      sample += sine * (@strengths[i] + (strength - @strengths[i]) * share)
      above = doubled_cosine * sine - below
      below = sine
      sine = above
    }

    out[at] = sample
  }

  @phase %= tau
  for i in 0..most_harmonics { @strengths[i] = next.get(i) else 0.0 }
}
