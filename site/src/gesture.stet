// What the player does with the pointer and the keys, and where that leaves the singer.
import ./breath { Across }
import ./layout
import ./scale { Pitch, nearest_tone }
import ./voice { Effort, Pose, Vowel }

pub type Hand = pointer(id: Int) | keyboard

pub type Change =
  | point(pitch: Pitch, across: Across)
  | nudge(up: Int, right: Int)
  | vowel(Vowel)
  | effort(Effort)

pub type Gesture = steer(Change) | press | let_go | hush

// The `holder` keeps the breath going.
pub data Stance { pose: Pose = Pose { pitch: 300 }, across: Across = 75, holder: Hand? = none }

pub fn Stance.steer(edit self, by: Hand, change: Change) {
  match change {
    :point(pitch, across) => {
      if @holder is some(:pointer(_)) and @holder != by { return }
      @pose.pitch = pitch
      @across = across
    }
    :nudge(up, right) => {
      @pose.pitch = (nearest_tone(@pose.pitch).pitch() + up).clamp(scale.lowest, scale.highest)
      @across = (@across + right).clamp(0, layout.width)
    }
    :vowel(vowel) => @pose.vowel = vowel
    :effort(effort) => @pose.effort = effort
  }
}

// Only the holder can let go, so a second finger does no harm. A `hush` ends the breath, whichever
// hand is holding it.
pub fn Stance.ends_breath(self, by: Hand, gesture: Gesture) -> Bool {
  gesture == :hush or (gesture == :let_go and @holder == by)
}

// Takes the vowel and the effort of a pose, and leaves the pitch to the pointer.
pub fn Stance.shape_mouth(edit self, like: Pose) { @pose = Pose { ..like, pitch: @pose.pitch } }
