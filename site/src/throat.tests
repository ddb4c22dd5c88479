import ./voice { Pose, Vowel }

const rate = 48_000.0

fn listen(edit throat: Throat, ms: Int) -> List<F64> {
  var heard = List<F64>()
  var block = List.filled(96, 0.0)
  for _ in 0..ms / 2 {
    throat.fill(edit block)
    heard.extend(block)
  }

  heard
}

// A twentieth of a second, from after the onset and before the vibrato.
fn settled(singer: Singer) -> List<F64> {
  var throat = Throat(rate)
  throat.follow(singer)
  _ = listen(edit throat, 150)
  listen(edit throat, 50)
}

fn power(samples: [F64]) -> F64 { samples.sum(sample => sample * sample) / F64(samples.size) }

// The share of the sound's power that's at this frequency.
fn share_at(samples: [F64], hertz: F64) -> F64 {
  var sine = 0.0, cosine = 0.0
  for i, sample in samples {
    sine += sample * (tau * hertz * F64(i) / rate).sin()
    cosine += sample * (tau * hertz * F64(i) / rate).cos()
  }

  2.0 * (sine.hypot(cosine) / F64(samples.size)).powi(2) / power(samples)
}

fn on_g4(vowel: Vowel, from: scale.Pitch) -> Singer {
  Singer(Pose { pitch: from, vowel }).steered(Pose { pitch: 700, vowel })
}

test "head voice is nearly a pure tone at the pitch, and chest voice on the same note isn't" {
  expect share_at(settled(on_g4(:oh, 1400)), 392.0) > 0.85
  chest = settled(on_g4(:oh, 0))
  expect share_at(chest, 392.0) < 0.6 and share_at(chest, 784.0) > 0.3
}

test "ee is brighter than oo, and ah is strongest in between" {
  ah = settled(Singer(Pose { pitch: 100, vowel: :ah }))
  oo = settled(Singer(Pose { pitch: 100, vowel: :oo }))
  ee = settled(Singer(Pose { pitch: 100, vowel: :ee }))
  expect share_at(ee, 2420.0) > 20.0 * share_at(oo, 2420.0)
  expect share_at(ah, 880.0) > 20.0 * share_at(ee, 880.0)
}

test "every pose is about as loud as its effort asks" {
  pose = Pose { pitch: each(0, 700, 1400), vowel: each(Vowel.all), effort: each(Effort.all) }
  expect (power(settled(Singer(pose))) * 2.0).sqrt().is_near(loudness(pose.effort), 0.015)
}

test "a crack is heard as a catch in the voice, which a glide doesn't have" {
  (pitch, is_crack) = each((900, true), (800, false))
  var throat = Throat(rate)
  singer = on_g4(:oh, 0)
  throat.follow(singer)
  before = power(listen(edit throat, 200))
  throat.follow(singer.steered(Pose { pitch }))
  expect (power(listen(edit throat, 40)) < 0.6 * before) == is_crack
}

test "the voice is silent before a breath, and dies away after it" {
  var throat = Throat(rate)
  expect power(listen(edit throat, 20)) == 0.0
  throat.follow(on_g4(:oh, 0))
  _ = listen(edit throat, 100)
  throat.follow(none)
  _ = listen(edit throat, 400)
  expect power(listen(edit throat, 20)) < 0.000_000_001
}
