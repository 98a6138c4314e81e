import ./ear { hertz_of, rate, strength }

fn held(sung: Pitch, vowel: Vowel) -> List<F64> {
  var singer = Synthesizer(1.0, 5.0), block = List.filled(60, 0.0), samples = List<F64>()
  for _ in 0..80 {
    singer.sing(
      Aim { pitch: sung, mouth: vowel.formants(), loudness: 1.0, seconds_held: 0.0 },
      rate,
      edit block,
    )
    samples.extend(block)
  }

  samples[1200..]
}

test "every vowel is in tune and equally loud, from the bottom of the range to the top" (
  vowel: Vowel,
) {
  sung = each(Pitch(43), 60, 69, 81)
  samples = held(sung, vowel)
  for off in [0.98, 1.02] {
    expect strength(samples, hertz_of(sung)) > strength(samples, hertz_of(sung) * off)
  }

  expect 0.45 < samples.sum(it => it * it) / F64(samples.size) < 0.55
}

test "ah rings low in the mouth, and ee rings high" {
  (ah, ee) = (held(45, :father), held(45, :see))
  expect strength(ah, 770.0) > 5.0 * strength(ee, 770.0)
  expect strength(ee, 2310.0) > 3.0 * strength(ah, 2310.0)
}
