// Turns a breath into the ribbon that's drawn behind the singer.
import ./breath { Breath, Frame }
import ./layout
import ./voice { Register }

// A stretch of ribbon in one register, as the `points` of a polyline.
pub data Stretch { register: Register, points: Text }

fn point(frame: Frame) -> Text { "{frame.across},{layout.y_of(frame.singer.pose.pitch)}" }

pub fn stretches(breath: Breath) -> List<Stretch> {
  var found = List<Stretch>()
  for frame in breath.frames {
    // Each stretch runs on to the start of the next, so that the ribbon has no gaps.
    if found.size > 0 { found[found.size - 1].points.add(" {point(frame)}") }
    if found.last()?.register != frame.singer.register {
      found.push(Stretch { register: frame.singer.register, points: point(frame) })
    }
  }

  found
}
