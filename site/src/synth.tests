import ./voice { Pose }

// The loudest sample in the next stretch of time.
fn peak(edit synth: Synth, ms: Int) -> F32 {
  var block = List.filled(128, F32(0.0))
  var loudest: F32 = 0.0
  for _ in 0..ms / 4 {
    synth.fill(edit block)
    for sample in block {
      expect sample.is_finite()
      loudest = max(loudest, sample.abs())
    }
  }

  loudest
}

test "a belted note doesn't clip, and its echo comes back and then fades" {
  var synth = Synth(16_000.0)
  synth.follow(Cue { singer: Singer(Pose { pitch: 0, vowel: :ah, effort: :belt }) })
  expect 0.2 < peak(edit synth, 500) < 0.9
  synth.follow(Cue {})
  _ = peak(edit synth, 400)
  expect peak(edit synth, 300) > 0.01
  _ = peak(edit synth, 3000)
  expect peak(edit synth, 300) < 0.001
}
