// The valley, which is for singing freely, with no call and no score.
import ./display { Display }
import ./studio
import ./voice { easy_oh }

pub var has_band = false

pub fn display() -> Display {
  Display {
    heading: "After class",
    speech: "No calls and no scores here. Press, sing what you like, and let go to hear the mountains answer.",
  }
}

pub fn set_band(is_playing: Bool) { @has_band = is_playing }

// The valley's tips are for an easy oh.
pub fn arrive() { studio.shape_mouth(easy_oh) }
