// The singer's range, which is two octaves of C major.
must not panic

pub table Tone | label: Str | semitones_from_a4: Int {
  g3           | "G3"       | -14
  a3           | "A3"       | -12
  b3           | "B3"       | -10
  c4           | "C4"       | -9
  d4           | "D4"       | -7
  e4           | "E4"       | -5
  f4           | "F4"       | -4
  g4           | "G4"       | -2
  a4           | "A4"       | 0
  b4           | "B4"       | 2
  c5           | "C5"       | 3
  d5           | "D5"       | 5
  e5           | "E5"       | 7
  f5           | "F5"       | 8
  g5           | "G5"       | 10
}

// Pitch is counted in hundredths of a step of the scale, up from G3. So the tones are evenly
// spaced, as they are on a staff, and each is as easy to hit as any other.
pub const step = 100
pub const lowest = 0
pub const highest = 1400

pub type Pitch = Int where lowest <= it <= highest

pub fn Tone.pitch(self) -> Pitch { Int(self) * step }

pub fn nearest_tone(pitch: Pitch) -> Tone {
  claim (result.pitch() - pitch).abs() <= 50

  Tone.all[(pitch + step / 2) / step]
}

// The pitch that's sung when the pointer is at this height. It's flat for a quarter of a step on
// each side of a tone and glides in between, so that an unsteady hand still sings in tune.
pub fn eased_to_scale(height: Pitch) -> Pitch {
  claim (result - height).abs() <= 25
  claim every tone: Tone {
    if (height - tone.pitch()).abs() <= 25 { result == tone.pitch() }
  }

  past_tone = height % step
  height - past_tone + (2 * past_tone - step / 2).clamp(0, step)
}

pub proof fn pointing_higher_never_sings_lower(low: Pitch, high: Pitch) {
  claim if low <= high { eased_to_scale(low) <= eased_to_scale(high) }
}

pub fn hertz(pitch: Pitch) -> F64 {
  below = F64(Tone.all[pitch / step].semitones_from_a4)
  above = F64(Tone.all[pitch.ceil_div(step)].semitones_from_a4)
  semitones = below + (above - below) * F64(pitch % step) / F64(step)
  440.0 * (semitones / 12.0).exp2()
}

expect nearest_tone(349) == :c4 and nearest_tone(350) == :d4
expect [325, 326, 350, 375].map(height => eased_to_scale(height)) == [300, 302, 350, 400]

test "the tones have their concert frequencies" {
  expect Tone.all.map(tone => hertz(tone.pitch()).to_fixed(0)).join(" ")
    == "196 220 247 262 294 330 349 392 440 494 523 587 659 698 784"
  expect hertz(850).to_fixed(0) == "466"
}
