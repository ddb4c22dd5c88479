import ./voice { Pose }

// The loudest sample in the next stretch of time.
fn peak(edit synth: Synth, ms: Int) -> F32 {
  var block = List.filled(128, F32(0.0))
  var loudest: F32 = 0.0
  for _ in 0..ms / 4 {
    synth.fill(edit block)
    for sample in block {
      expect sample.is_finite()
      loudest = max(loudest, sample.abs())
    }
  }

  loudest
}

test "a belted note doesn't clip, and its echo comes back and then fades" {
  var synth = Synth(16_000.0)
  synth.follow(Cue { singer: Singer(Pose { pitch: 0, vowel: :ah, effort: :belt }) })
  expect 0.2 < peak(edit synth, 500) < 0.9
  synth.follow(Cue {})
  _ = peak(edit synth, 400)
  expect peak(edit synth, 300) > 0.01
  _ = peak(edit synth, 3000)
  expect peak(edit synth, 300) < 0.001
}

fn echo_after_a_note(is_in_valley: Bool) -> F32 {
  var synth = Synth(16_000.0)
  synth.follow(Cue { singer: Singer(Pose { pitch: 300 }), is_in_valley })
  _ = peak(edit synth, 200)
  synth.follow(Cue { is_in_valley })
  _ = peak(edit synth, 300)
  peak(edit synth, 300)
}

test "the valley's echo is the louder" {
  expect echo_after_a_note(true) > 2.0 * echo_after_a_note(false)
}

test "the bells ring once for a score, and not again while it stands" {
  var synth = Synth(16_000.0)
  synth.follow(Cue { stars: 3 })
  expect peak(edit synth, 500) > 0.05
  _ = peak(edit synth, 3000)
  synth.follow(Cue { stars: 3 })
  expect peak(edit synth, 500) == 0.0
}

test "the band keeps playing until it's sent home" {
  var synth = Synth(16_000.0)
  synth.follow(Cue { has_band: true })
  for _ in 0..7 { expect 0.04 < peak(edit synth, 452) < 0.4 }
  synth.follow(Cue {})
  _ = peak(edit synth, 3000)
  expect peak(edit synth, 500) == 0.0
}
