// A call is a few syllables for the teacher to sing and the player to sing back.
import ./breath { Across, Breath }
import ./phrase { Break, Note, Phrase }
import ./voice { Effort, Pose, Singer, Vowel }

const note_ms = 480
const last_note_ms = 900
const tick_ms = 10
const ticks_in_a_glide = 10

// The teacher's voice obeys the same rule as the player's. So nobody writes down where a call
// breaks: that follows from its poses.
pub type Call { pub readonly syllables: List<Singer> }

pub fn Call.new(poses: [Pose]) -> Call {
  claim result.syllables.map(syllable => syllable.pose) == poses

  var syllables = List<Singer>()
  for pose in poses {
    syllables.push(if syllables.last() is some(last) { last.steered(pose) } else { Singer(pose) })
  }

  Call { syllables }
}

pub fn Call.breaks_before(self, index: Size) -> Bool {
  index > 0 and @syllables[index].register != @syllables[index - 1].register
}

// What a perfect reply sounds like.
pub fn Call.phrase(self) -> Phrase {
  var phrase = Phrase {}
  for index, syllable in @syllables {
    if @breaks_before(index) {
      phrase.breaks.push(Break { into: syllable.register, notes_before: index })
    }

    phrase.notes.push(Note { pitch: syllable.pose.pitch, register: syllable.register })
  }

  phrase
}

// Where a syllable stands on the stage. They're spread evenly from left to right.
pub fn Call.across(self, index: Size) -> Across {
  60 + 920 * (2 * index + 1) / (2 * @syllables.size)
}

pub fn Call.word(self, index: Size) -> Text {
  syllable = @syllables[index]
  consonant = if index == 0 { "y" } else if syllable.register == :head { "h" } else { "l" }
  "{consonant}{spelling(syllable.pose.vowel)}"
}

table spelling(vowel: Vowel) -> Str {
  :ah => "a"
  :oh => "o"
  :ay => "ay"
  :oo => "oo"
  :ee => "ee"
}

// The call as the teacher sings it, gliding from each syllable to the next.
pub fn Call.sung(self) -> Breath {
  var sung = Breath(@syllables[0].pose, @across(0))
  for index in 1..@syllables.size {
    sung.hold(note_ms)
    @glide_into(index, edit sung)
  }

  sung.hold(last_note_ms)
  sung
}

// The vowel and the effort change halfway through the glide.
fn Call.glide_into(self, index: Size, edit sung: Breath) {
  (from, to) = (@syllables[index - 1].pose, @syllables[index].pose)
  for tick in 1..=ticks_in_a_glide {
    mouth = if 2 * tick < ticks_in_a_glide { from } else { to }
    pitch = part_way(from.pitch, to.pitch, tick)
    sung.steer(Pose { ..mouth, pitch }, part_way(@across(index - 1), @across(index), tick))
    sung.hold(tick_ms)
  }
}

fn part_way(from: Int, to: Int, tick: Int) -> Int { from + (to - from) * tick / ticks_in_a_glide }

// The vowel and the effort that a syllable asks for, if they're a change. Before the first
// syllable, the singer is taken to be on an easy "oh".
pub fn Call.new_vowel(self, index: Size) -> Vowel? {
  vowel = @syllables[index].pose.vowel
  if vowel == @pose_before(index).vowel { none } else { vowel }
}

pub fn Call.new_effort(self, index: Size) -> Effort? {
  effort = @syllables[index].pose.effort
  if effort == @pose_before(index).effort { none } else { effort }
}

fn Call.pose_before(self, index: Size) -> Pose {
  if index == 0 { Pose { pitch: 0 } } else { @syllables[index - 1].pose }
}
