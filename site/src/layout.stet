// Where things go on the stage. Its drawing is stretched to fit, so these aren't pixels.
import ./breath { Across }
import ./scale { Pitch }

// The room that's left above the highest tone and below the lowest.
const margin = 120

pub const width = 1000
pub const height: Int = scale.highest + 2 * margin

pub fn y_of(pitch: Int) -> Int { scale.highest + margin - pitch }

pub fn percent_down(pitch: Int) -> F64 { F64(y_of(pitch)) * 100.0 / F64(height) }

pub fn percent_across(across: Int) -> F64 { F64(across) * 100.0 / F64(width) }

// These two take a share of the stage's size. A pointer that's held may be beyond its edge.
pub fn pitch_at(share_down: F64) -> Pitch {
  pitch = F64(y_of(0)) - share_down * F64(height)
  scale.eased_to_scale(pitch.round().to_int_clamped(scale.lowest, scale.highest))
}

pub fn across_at(share: F64) -> Across { (share * F64(width)).round().to_int_clamped(0, width) }

expect [-3.0, 0.0, 0.5, 1.0, 3.0].map(share => pitch_at(share)) == [1400, 1400, 700, 0, 0]
