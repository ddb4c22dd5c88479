import ./pace { Pace }
import ./songs { Song }
import ./voice { Pose }

// The loudest sample in the next stretch of time.
fn peak(edit synth: Synth, ms: Int) -> F32 {
  var block = List.filled(128, F32(0.0))
  var loudest: F32 = 0.0
  for _ in 0..ms / 4 {
    synth.fill(edit block)
    for sample in block {
      expect sample.is_finite()
      loudest = max(loudest, sample.abs())
    }
  }

  loudest
}

test "a belted note doesn't clip, and its echo comes back and then fades" {
  var synth = Synth(16_000.0)
  synth.follow(Cue { singer: Singer(Pose { pitch: 0, vowel: :ah, effort: :belt }) })
  expect 0.2 < peak(edit synth, 500) < 0.9
  synth.follow(Cue {})
  _ = peak(edit synth, 400)
  expect peak(edit synth, 300) > 0.01
  _ = peak(edit synth, 3000)
  expect peak(edit synth, 300) < 0.001
}

fn echo_after_a_note(is_in_valley: Bool) -> F32 {
  var synth = Synth(16_000.0)
  synth.follow(Cue { singer: Singer(Pose { pitch: 300 }), is_in_valley })
  _ = peak(edit synth, 200)
  synth.follow(Cue { is_in_valley })
  _ = peak(edit synth, 300)
  peak(edit synth, 300)
}

test "the valley's echo is the louder" {
  expect echo_after_a_note(true) > 2.0 * echo_after_a_note(false)
}

test "the bells ring once for a score, and not again while it stands" {
  var synth = Synth(16_000.0)
  synth.follow(Cue { stars: 3 })
  expect peak(edit synth, 500) > 0.05
  _ = peak(edit synth, 3000)
  synth.follow(Cue { stars: 3 })
  expect peak(edit synth, 500) == 0.0
}

test "the band keeps playing until it's sent home" {
  var synth = Synth(16_000.0)
  synth.follow(Cue { has_band: true })
  for _ in 0..7 { expect 0.04 < peak(edit synth, 452) < 0.4 }
  synth.follow(Cue {})
  _ = peak(edit synth, 3000)
  expect peak(edit synth, 500) == 0.0
}

// The song's first beat comes a tenth of a second from now.
fn booked(pace: Pace) -> Synth {
  var synth = Synth(16_000.0)
  synth.set_clock(5000.0)
  synth.book(Booking { steps: Song.cowbells.steps(), pace, first_beat: 5100.0 })
  synth
}

// Whether the sound gets much louder within 8 ms either side of a moment that's this far off.
fn has_beat_in(edit synth: Synth, ms: Int) -> Bool {
  _ = peak(edit synth, ms - 48)
  before = peak(edit synth, 40)
  peak(edit synth, 16) > before + 0.01
}

test "the band plays a song on its beats, from the opening bar and through the player's turn" {
  set_time_limit(120s)
  pace = each(Pace.all)
  var synth = booked(pace)
  expect peak(edit synth, 96) == 0.0 and peak(edit synth, 12) > 0.04
  expect has_beat_in(edit synth, pace.beat_ms - 8)

  synth = booked(pace)
  synth.set_clock(F64(5000 + 12 * pace.beat_ms))
  expect has_beat_in(edit synth, 100)
  for beat in 13..27 {
    expect has_beat_in(
      edit synth,
      5100 + beat * pace.beat_ms - synth.clock_ms.to_int_clamped(0, 99_999),
    )
  }
}

test "the teacher sings her line on its beats with no word from the page, and not the player's" {
  var synth = booked(:walk)
  var changes = List<(Int, Int?)>()
  for ms in 0..16_400 by 4 {
    _ = peak(edit synth, 4)
    pitch = synth.teacher?.pose.pitch
    if pitch != changes.last()?.1 { changes.push((ms - 100, pitch)) }
  }

  expect changes.map(change => change.0) == [1800, 3000, 3600, 4800, 5400, 7200, 16_200]
  expect changes.map(change => change.1 else -1) == [300, 500, 1000, 500, 300, -1, 400]
}

test "a clock that's set back repeats no beat, and one that's set on plays none late" {
  var (steady, set_back) = (booked(:walk), booked(:walk))
  expect peak(edit steady, 120) == peak(edit set_back, 120)
  set_back.set_clock(5090.0)
  expect peak(edit steady, 400) == peak(edit set_back, 400)

  var late = booked(:walk)
  late.set_clock(5200.0)
  expect peak(edit late, 496) == 0.0 and peak(edit late, 12) > 0.01
}

test "the band and the teacher stop when a song is abandoned, and the band at its end" {
  var synth = booked(:walk)
  _ = peak(edit synth, 2000)
  expect peak(edit synth, 200) > 0.15
  synth.book(none)
  _ = peak(edit synth, 3000)
  expect peak(edit synth, 1000) < 0.001

  synth = booked(:walk)
  synth.set_clock(5000.0 + 58_800.0)
  expect peak(edit synth, 600) > 0.01
  _ = peak(edit synth, 2000)
  expect peak(edit synth, 1000) == 0.0
}
