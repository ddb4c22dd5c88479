// The simulated singer, and the rule by which the voice flips between its two registers.
must not panic

import ./scale { Pitch }

pub type Register = chest | head

// An open vowel carries the chest voice higher than a closed one does. `lift` is how far it moves
// both edges of the cliff.
pub table Vowel | lift: Int {
  ah            | 100
  oh            | 0
  ay            | -100
  oo            | -200
  ee            | -300
}

// Pushing harder raises the cliff, and makes it taller too.
pub table Effort | foot_lift: Int | top_lift: Int {
  soft           | -100           | -200
  easy           | 0              | 0
  belt           | 100            | 200
}

// All that the player controls.
pub data Pose { pitch: Pitch, vowel: Vowel = :oh, effort: Effort = :easy }

// The vowel and the effort that a singer starts from. It's for where the pitch doesn't matter.
pub const easy_oh = Pose { pitch: scale.lowest, vowel: :oh, effort: :easy }

// The voice flips to head above the top, and to chest below the foot. In between, it stays as it
// is.
pub data Cliff { foot: Pitch, top: Pitch }

pub fn Pose.cliff(self) -> Cliff {
  // There's always a tone that only chest can sing, and one that only head can.
  claim scale.lowest < result.foot and result.top < scale.highest

  // The edges are two steps apart at least, and never on a tone.
  claim result.top - result.foot >= 2 * scale.step
  claim result.foot % scale.step == 50 and result.top % scale.step == 50

  Cliff { foot: 550 + @vowel.lift + @effort.foot_lift, top: 850 + @vowel.lift + @effort.top_lift }
}

// The tables list the vowels from open to closed, and the efforts from soft to hard.
pub proof fn only_vowel_and_effort_move_the_cliff(one: Pose, other: Pose) {
  spec (a, b) = (one.cliff(), other.cliff())
  claim if one.vowel == other.vowel and one.effort == other.effort { a == b }
  claim if Int(one.vowel) < Int(other.vowel) and one.effort == other.effort {
    b.foot < a.foot and b.top < a.top
  }

  claim if one.vowel == other.vowel and Int(one.effort) < Int(other.effort) {
    b.foot > a.foot and b.top - b.foot > a.top - a.foot
  }
}

// Only this file can make a Singer, so none is ever on the wrong side of the cliff.
pub type Singer { pub readonly pose: Pose, pub readonly register: Register }
  claim if @register == :chest { @pose.pitch <= @pose.cliff().top }
  claim if @register == :head { @pose.pitch >= @pose.cliff().foot }

// A breath starts in chest voice if it can.
pub fn Singer.new(pose: Pose) -> Singer {
  claim result.pose == pose
  claim (result.register == :head) == (pose.pitch > pose.cliff().top)

  Singer { pose, register: if pose.pitch > pose.cliff().top { :head } else { :chest } }
}

pub fn Singer.steered(self, pose: Pose) -> Singer {
  claim result.pose == pose
  claim if pose.cliff().foot <= pose.pitch <= pose.cliff().top { result.register == @register }

  // Holding steady never causes a flip.
  claim if pose == @pose { result.register == @register }

  cliff = pose.cliff()
  register: Register = match @register {
    :chest if pose.pitch > cliff.top => :head
    :head if pose.pitch < cliff.foot => :chest
    else => @register
  }

  Singer { pose, register }
}

// A trembling hand can't make the voice chatter. After a flip, the pitch has to move by more than
// two steps to flip it back, unless the vowel or the effort changes.
pub proof fn a_tremble_never_flips_back(singer: Singer, pose: Pose, trembled: Pitch) {
  spec flipped = singer.steered(pose)
  claim if flipped.register != singer.register and (trembled - pose.pitch).abs() <= 2 * scale.step {
    flipped.steered(Pose { ..pose, pitch: trembled }).register == flipped.register
  }
}
