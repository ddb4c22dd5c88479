import ./breath { Breath, Millis }
import ./scale { Pitch }
import ./voice { Pose }

// A breath on "oh" that holds each pitch for the time beside it.
pub fn breath_of(holds: [(Pitch, Millis)]) -> Breath {
  var sung = Breath(Pose { pitch: holds[0].0 }, 0)
  for (pitch, ms) in holds {
    sung.steer(Pose { pitch }, 0)
    sung.hold(ms)
  }

  sung
}
