// What the player is doing with the voice.
import ./breath { Across, Breath }
import ./scale { Pitch }
import ./voice { Effort, Pose, Singer, Vowel }

// What's keeping the breath going. Only that can end it, so a second finger does no harm.
pub type Holder = pointer(id: Int) | space_bar

pub var pose = Pose { pitch: 300 }
pub var across: Across = 130

// The breath that's being sung, or else the last one.
pub var sung: Breath? = none
var holder: Holder? = none

pub live is_singing = @holder is not none

pub live singer = if @is_singing and @sung is some(sung) {
  sung.latest().singer
} else {
  Singer(@pose)
}

fn steer() {
  if @is_singing and edit @sung is some(sung) { sung.steer(@pose, @across) }
}

pub fn move_to(pitch: Pitch, to: Across) {
  @pose.pitch = pitch
  @across = to
  steer()
}

pub fn choose_vowel(vowel: Vowel) {
  @pose.vowel = vowel
  steer()
}

pub fn choose_effort(effort: Effort) {
  @pose.effort = effort
  steer()
}

pub fn is_held_by_another(pointer: Int) -> Bool { @holder is some(:pointer(id)) and id != pointer }

pub fn start_singing(by: Holder) {
  if @is_singing { return }
  @sung = Breath(@pose, @across)
  @holder = by
}

pub fn let_go(by: Holder) {
  if @holder == by { stop_singing() }
}

fn stop_singing() { @holder = none }

// A hidden tab gets no frames, so a long gap counts as a short one.
fn ms_between(earlier: F64, later: F64) -> Int {
  (later.round() - earlier.round()).to_int_clamped(0, 100)
}

task breathe {
  run while @is_singing

  var last_frame = await Window.next_frame()
  loop {
    now = await Window.next_frame()
    if edit @sung is some(sung) { sung.hold(ms_between(last_frame, now)) }
    if @sung?.is_spent() == true { stop_singing() }
    last_frame = now
  }
}

// A key or a button that's let go in another window is never reported.
task stop_on_leaving {
  loop {
    await Window.wait_for(["blur"])
    stop_singing()
  }
}
