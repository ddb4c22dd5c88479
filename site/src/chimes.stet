// Plucked strings and cowbells, each made of a few sine waves that die away.
import math { tau }

// A wave is a point that spirals in toward zero. It's silent until its `wait` has run out.
data Wave { x: F64, y: F64 = 0.0, turn_x: F64, turn_y: F64, wait: Size }

pub type Chimes { rate: F64, waves: List<Wave> = [] }

pub fn Chimes.new(rate: F64) -> Chimes { Chimes { rate } }

fn Chimes.add(edit self, hertz: F64, level: F64, seconds: F64, delay: F64) {
  shrink = (-1.0 / (seconds * @rate)).exp()
  angle = tau * hertz / @rate
  wait = (delay * @rate).to_int_clamped(0, 1_000_000)
  @waves.push(Wave { x: level, turn_x: shrink * angle.cos(), turn_y: shrink * angle.sin(), wait })
}

// A string's higher harmonics are weaker, and die sooner.
pub fn Chimes.pluck(edit self, hertz: F64, level: F64, seconds: F64, delay: F64 = 0.0) {
  for number in [1.0, 2.0, 3.0, 4.0, 5.0] {
    @add(hertz * number, level / number, seconds / number.sqrt(), delay)
  }
}

// A bell's overtones aren't harmonics, which is what makes it clank.
pub fn Chimes.ring(edit self, hertz: F64, delay: F64) {
  for ratio in [1.0, 1.51, 2.43, 3.37] { @add(hertz * ratio, 0.08 / ratio, 0.3 / ratio, delay) }
}

// Adds the chimes to what's already in the samples.
pub fn Chimes.mix_into(edit self, edit samples: [F64]) {
  for edit wave in @waves {
    for i in min(wave.wait, samples.size)..samples.size {
      x = wave.x * wave.turn_x - wave.y * wave.turn_y
      wave.y = wave.x * wave.turn_y + wave.y * wave.turn_x
      wave.x = x
      samples[i] += wave.y
    }

    wave.wait = max(0, wave.wait - samples.size)
  }

  @waves.retain(wave => wave.x.hypot(wave.y) > 0.0001)
}
