// Synthesizes the voice as a sum of harmonics. Its vibrato and its cracks are only heard: nothing
// here can change the singer's register.
import math { tau }
import random
import ./scale
import ./timbre { Formants, harmonic_count }
import ./voice { Effort, Register, Singer }

table loudness(effort: Effort) -> F64 {
  :soft => 0.11
  :easy => 0.17
  :belt => 0.23
}

// At a crack the pitch overshoots by this many semitones, for a moment.
table overshoot(into: Register) -> F64 {
  :head  => 2.4
  :chest => -2.0
}

pub type Throat {
  rate: F64,
  singer: Singer? = none,
  // These follow the singer a little late, as muscles do.
  hertz: F64 = 220.0,
  mouth: Formants = timbre.formants(:oh),
  slope: F64 = 1.0,
  level: F64 = 0.0,
  // This is 1 at a crack, and dies away.
  jolt: F64 = 0.0,
  seconds_steady: F64 = 0.0,
  vibrato_phase: F64 = 0.0,
  // This counts two cycles of the voice, since a crack growls an octave down.
  phase: F64 = 0.0,
  wander: F64 = 0.0,
  air: F64 = 0.0,
  strengths: List<F64> = List.filled(harmonic_count, 0.0),
  next_strengths: List<F64> = List.filled(harmonic_count, 0.0),
  rng: random.Rng = random.new(1),
}
  claim @strengths.size == @next_strengths.size

pub fn Throat.new(rate: F64) -> Throat { Throat { rate } }

// None is silence.
pub fn Throat.follow(edit self, singer: Singer?) {
  if singer is some(now) {
    if @singer is some(before) { @change(before, now) } else { @begin(now) }
  }

  @singer = singer
}

// Sliding up to the note, from a mouth that's shaped for "ee", makes the "y" of "yo".
fn Throat.begin(edit self, singer: Singer) {
  @hertz = scale.hertz(singer.pose.pitch) * 0.92
  @mouth = timbre.formants(:ee)
  @seconds_steady = 0.0
}

fn Throat.change(edit self, before: Singer, now: Singer) {
  if (now.pose.pitch - before.pose.pitch).abs() > 10 { @seconds_steady = 0.0 }
  if now.register != before.register {
    @jolt = 1.0
    @hertz = scale.hertz(now.pose.pitch)
  }
}

// Moves a value toward its goal, most of the way in `lag` seconds.
fn approach(edit value: F64, goal: F64, seconds: F64, lag: F64) {
  value += (goal - value) * (1.0 - (-seconds / lag).exp())
}

// Moves the muscles on by a short time, and returns the frequency to sing.
fn Throat.move(edit self, seconds: F64) -> F64 {
  approach(edit @jolt, 0.0, seconds, 0.03)
  singer = @singer else {
    approach(edit @level, 0.0, seconds, 0.04)
    return @hertz
  }

  goal = timbre.formants(singer.pose.vowel)
  approach(edit @mouth.first, goal.first, seconds, 0.04)
  approach(edit @mouth.second, goal.second, seconds, 0.04)
  approach(edit @mouth.third, goal.third, seconds, 0.04)
  approach(edit @hertz, scale.hertz(singer.pose.pitch), seconds, 0.022)
  approach(edit @slope, timbre.tilt(singer.register, singer.pose.effort), seconds, 0.006)
  approach(edit @level, loudness(singer.pose.effort) * (1.0 - 0.8 * @jolt), seconds, 0.012)
  approach(edit @wander, @rng.normal(), seconds, 0.05)

  @seconds_steady += seconds
  @vibrato_phase = (@vibrato_phase + tau * 5.6 * seconds).floor_mod(tau)
  vibrato = 0.28 * (2.0 * @seconds_steady - 0.4).clamp(0.0, 1.0) * @vibrato_phase.sin()
  semitones = vibrato + 0.3 * @wander + @jolt * overshoot(singer.register)
  @hertz * (semitones / 12.0).exp2()
}

// Writes the next few milliseconds of the voice.
pub fn Throat.fill(edit self, edit samples: [F64]) {
  hertz = @move(F64(samples.size) / @rate)
  timbre.shape(edit @next_strengths, hertz, @mouth, @slope)
  for edit strength in @next_strengths { strength *= @level }

  airiness = @level * (0.025 * @slope + 0.5 * @jolt)
  for i in 0..samples.size {
    @phase = (@phase + tau * hertz / @rate).floor_mod(2.0 * tau)
    @air += 0.3 * (2.0 * @rng.float() - 1.0 - @air)
    growl = 1.0 + 0.6 * @jolt * (@phase / 2.0).sin()
    samples[i] = growl * @harmonics(F64(i) / F64(samples.size)) + airiness * @air
  }

  for i, strength in @next_strengths { @strengths[i] = strength }
}

// Each harmonic's sine follows from the two below it, which saves working out all of them. `blend`
// fades the old strengths into the new, since a jump would click.
fn Throat.harmonics(self, blend: F64) -> F64 {
  twice_cosine = 2.0 * @phase.cos()
  var below = 0.0, sine = @phase.sin(), sum = 0.0
  for i, strength in @strengths {
    sum += sine * (strength + blend * (@next_strengths[i] - strength))
    above = twice_cosine * sine - below
    below = sine
    sine = above
  }

  sum
}
