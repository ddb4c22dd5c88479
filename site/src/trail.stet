// Turns a breath into the ribbon that's drawn behind the singer.
import ./breath { Breath, Millis }
import ./layout
import ./voice { Register }

// In a lesson the ribbon lies where it was drawn, over the call. In the valley it streams away to
// the left, by `speed` thousandths of the stage each second.
pub table Wind | speed: Int {
  still        | 0
  blowing      | 200
}

// A stretch of ribbon in one register, as the `points` of a polyline.
pub data Stretch { register: Register, points: Text }

// Where something that was sung at this place and time has got to.
pub fn Wind.carry(self, across: Int, at: Millis, breath: Breath) -> Int {
  across - (breath.ms() - at) * @speed / 1000
}

pub fn stretches(breath: Breath, wind: Wind) -> List<Stretch> {
  var found = List<Stretch>()
  for frame in breath.frames {
    has_blown_away = wind.carry(layout.width, frame.end, breath) < -layout.width
    if has_blown_away { continue }

    from = wind.carry(frame.across, frame.start, breath)
    to = wind.carry(frame.across, frame.end, breath)
    y = layout.y_of(frame.singer.pose.pitch)

    // Each stretch runs on to the start of the next, so that the ribbon has no gaps.
    if found.size > 0 { found[found.size - 1].points.add(" {from},{y}") }
    if found.last()?.register != frame.singer.register {
      found.push(Stretch { register: frame.singer.register, points: "{from},{y}" })
    }

    // Drawing both ends of every frame would turn a glide into a staircase.
    is_held = frame.end - frame.start > 50 or frame.end == breath.ms()
    if is_held and to != from { found[found.size - 1].points.add(" {to},{y}") }
  }

  found
}
