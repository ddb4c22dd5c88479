// What gives the voice its color: how strong each harmonic is, for a vowel and a register.
import ./voice { Effort, Register, Vowel }

pub const harmonic_count = 28

// Harmonics fade out toward this frequency, which is far below where they would alias.
const ceiling_hertz = 6000.0

// The mouth's three lowest resonances, in hertz, which are what tell one vowel from another.
pub data Formants { first: F64, second: F64, third: F64 }

pub table formants(vowel: Vowel) -> Formants {
  :ah => Formants { first: 800.0, second: 1200.0, third: 2850.0 }
  :oh => Formants { first: 520.0, second: 880.0, third: 2800.0 }
  :ay => Formants { first: 530.0, second: 2100.0, third: 2850.0 }
  :oo => Formants { first: 360.0, second: 800.0, third: 2700.0 }
  :ee => Formants { first: 340.0, second: 2500.0, third: 3150.0 }
}

// How fast the harmonics fall away. Chest voice is brassy, and head voice is nearly a flute.
pub table tilt(register: Register, effort: Effort) -> F64 {
  :chest | :soft => 1.2
  :chest | :easy => 0.8
  :chest | :belt => 0.5
  :head  | :soft => 3.0
  :head  | :easy => 2.5
  :head  | :belt => 2.1
}

fn resonance(hertz: F64, center: F64, bandwidth: F64) -> F64 {
  center * center / (center * center - hertz * hertz).hypot(bandwidth * hertz)
}

fn mouth_gain(hertz: F64, mouth: Formants) -> F64 {
  resonance(hertz, mouth.first, 170.0) * resonance(hertz, mouth.second, 180.0)
    * resonance(hertz, mouth.third, 260.0) * resonance(hertz, 3800.0, 400.0)
    * resonance(hertz, 4800.0, 600.0)
}

// Sets each harmonic's strength. They're scaled so that their squares add up to 1, which keeps the
// voice equally loud whether or not a harmonic happens to land on a formant.
pub fn shape(edit strengths: [F64], hertz: F64, mouth: Formants, slope: F64) {
  // On a high note a singer opens the jaw, to keep the first formant above the pitch.
  opened = Formants { ..mouth, first: max(mouth.first, hertz * 1.2) }
  var power = 0.0
  for i in 0..strengths.size {
    number = F64(i + 1)
    fade = ((ceiling_hertz - number * hertz) / 1000.0).clamp(0.0, 1.0)
    strengths[i] = fade * number.pow(-slope) * mouth_gain(number * hertz, opened)

    // In chest voice the folds are pressed together, which weakens the fundamental.
    if i == 0 { strengths[i] *= min(slope / 2.0, 1.0) }
    power += strengths[i] * strengths[i]
  }

  for edit strength in strengths { strength /= power.sqrt() }
}
