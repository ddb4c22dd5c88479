// A call is a few syllables for the teacher to sing and the player to sing back.
import ./breath { Across, Breath }
import ./marking { is_on_the_scale }
import ./phrase { Note, Phrase, breaks_between }
import ./scale
import ./voice { Effort, Pose, Singer, Vowel, easy_oh }

const note_ms = 480
const last_note_ms = 900
pub const glide_ms = 100
const tick_ms = 10

// The teacher's voice obeys the same rule as the player's. So nobody writes down where a call
// breaks: that follows from its poses.
pub type Call { pub readonly syllables: List<Singer> }
  claim @syllables.size > 0 and @syllables[0] == Singer(@syllables[0].pose)
  claim every i in 1..@syllables.size {
    @syllables[i] == @syllables[i - 1].steered(@syllables[i].pose)
  }
  // Each syllable is exactly on a tone, so there's no doubt about which is the right one.
  claim every syllable in @syllables { syllable.pose.pitch % scale.step == 0 }

pub fn Call.new(poses: [Pose]) -> Call {
  proved require poses.size > 0 and every pose in poses { pose.pitch % scale.step == 0 }
  claim result.syllables.map(syllable => syllable.pose) == poses

  var syllables = List<Singer>()
  for index, pose in poses {
    invariant syllables.size == index and if index > 0 { syllables[0] == Singer(poses[0]) }

    syllables.push(if syllables.last() is some(last) { last.steered(pose) } else { Singer(pose) })
  }

  Call { syllables }
}

// A call's poses settle its registers too, one syllable after another.
pub proof fn same_poses_make_the_same_call(one: Call, other: Call) {
  require one.syllables.size == other.syllables.size
  require every i in 0..one.syllables.size { one.syllables[i].pose == other.syllables[i].pose }
  claim one == other

  agree_up_to(one, other, one.syllables.size)
}

proof fn agree_up_to(one: Call, other: Call, count: Size) {
  require count <= one.syllables.size and count <= other.syllables.size
  require every i in 0..count { one.syllables[i].pose == other.syllables[i].pose }
  claim every i in 0..count { one.syllables[i] == other.syllables[i] }

  if count > 0 { agree_up_to(one, other, count - 1) }
}

pub fn Call.breaks_before(self, index: Size) -> Bool {
  index > 0 and @syllables[index].register != @syllables[index - 1].register
}

// Of the calls that the page gives, only one that's been moved can be without one.
pub fn Call.has_crack(self) -> Bool { not @phrase().breaks.is_empty() }

// What a perfect reply sounds like.
pub fn Call.phrase(self) -> Phrase {
  claim result.notes
    == @syllables.map(syllable => Note { pitch: syllable.pose.pitch, register: syllable.register })

  claim is_on_the_scale(result.notes)

  // There's one break wherever the register changes, and no other.
  claim result.breaks == breaks_between(result.notes)

  var phrase = Phrase()
  for index, syllable in @syllables {
    if @breaks_before(index) { phrase.add_break(syllable.register) }
    phrase.add_note(Note { pitch: syllable.pose.pitch, register: syllable.register })
  }

  phrase
}

// The stretch of the stage that a syllable takes up.
pub data Span { from: Across, to: Across }

// The syllables are wide and close together, so that the way between two is a leap and not a ramp.
pub fn Call.span(self, index: Size) -> Span {
  slot = 900 / @syllables.size
  Span { from: 80 + slot * index + slot / 8, to: 80 + slot * (index + 1) - slot / 8 }
}

pub fn Call.spans(self) -> List<Span> { List.filled_by(@syllables.size, index => @span(index)) }

pub fn Call.word(self, index: Size) -> Text {
  syllable = @syllables[index]
  consonant = if index == 0 { "y" } else if syllable.register == :head { "h" } else { "l" }
  "{consonant}{spelling(syllable.pose.vowel)}"
}

table spelling(vowel: Vowel) -> Str {
  :ah => "a"
  :oh => "o"
  :ay => "ay"
  :oo => "oo"
  :ee => "ee"
}

// The call as the teacher sings it, walking along each syllable and then gliding to the next.
pub fn Call.sung(self) -> Breath {
  var sung = Breath(@syllables[0].pose, @span(0).from)
  for index, syllable in @syllables {
    if index > 0 {
      travel(edit sung, syllable.pose, @span(index).from, glide_ms)
    }

    ms = if index + 1 == @syllables.size { last_note_ms } else { note_ms }
    travel(edit sung, syllable.pose, @span(index).to, ms)
  }

  sung
}

// Moves evenly to a pose and a place. The vowel and the effort change halfway there.
pub fn travel(edit sung: Breath, to: Pose, across: Across, ms: Int) {
  start = sung.latest()
  from = start.singer.pose
  ticks = ms / tick_ms
  for tick in 1..=ticks {
    mouth = if 2 * tick < ticks { from } else { to }
    pitch = from.pitch + (to.pitch - from.pitch) * tick / ticks
    sung.steer(Pose { ..mouth, pitch }, start.across + (across - start.across) * tick / ticks)
    sung.hold(tick_ms)
  }
}

// The vowel and the effort that a syllable asks for, if they're a change. Before the first
// syllable, the singer is taken to be on an easy "oh".
pub fn Call.new_vowel(self, index: Size) -> Vowel? {
  vowel = @syllables[index].pose.vowel
  if vowel == @pose_before(index).vowel { none } else { vowel }
}

pub fn Call.new_effort(self, index: Size) -> Effort? {
  effort = @syllables[index].pose.effort
  if effort == @pose_before(index).effort { none } else { effort }
}

pub fn Call.needs_keys(self) -> Bool {
  @syllables.any(syllable => syllable.pose != Pose { ..easy_oh, pitch: syllable.pose.pitch })
}

fn Call.pose_before(self, index: Size) -> Pose {
  if index == 0 { easy_oh } else { @syllables[index - 1].pose }
}
