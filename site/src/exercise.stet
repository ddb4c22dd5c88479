// A lesson's call, which the player may move a step or two up or down for practice.
import ./call { Call, same_poses_make_the_same_call }
import ./scale
import ./voice { Pose }

// How far a call is from where the teacher gave it, in steps of the scale.
pub type Steps = Int where -2 <= it <= 2

pub table Way | steps: Int {
  lower       | -1
  higher      | 1
}

pub type Exercise { pub readonly given: Call, pub readonly steps: Steps, pub readonly call: Call }
  // It's the same tune: every note has moved by just those steps, and keeps its vowel and effort.
  claim @call.syllables.size == @given.syllables.size and every i in 0..@call.syllables.size {
    (was, now) = (@given.syllables[i].pose, @call.syllables[i].pose)
    now.pitch == was.pitch + 100 * @steps and now.vowel == was.vowel and now.effort == was.effort
  }

pub fn Exercise.new(given: Call) -> Exercise {
  claim result.given == given and result.call == given and result.steps == 0

  Exercise { given, steps: 0, call: given }
}

pub fn Exercise.is_moved(self) -> Bool {
  claim result == (@call != @given)

  proof if @steps == 0 { same_poses_make_the_same_call(@call, @given) }
  @steps != 0
}

pub fn Exercise.can_move(self, way: Way) -> Bool {
  // Only a third step stops it, or a note that's already on G3 or G5.
  claim result == match way {
    :lower => @steps > -2 and every syllable in @call.syllables { syllable.pose.pitch != 0 }
    :higher => @steps < 2 and every syllable in @call.syllables { syllable.pose.pitch != 1400 }
  }

  rise = way.steps * scale.step
  Steps.of(@steps + way.steps) is not none
    and @call.syllables.all(syllable => scale.Pitch.of(syllable.pose.pitch + rise) is not none)
}

// The call is made afresh from its poses, so it cracks wherever the voice now would.
pub fn Exercise.moved(self, way: Way) -> Exercise {
  proved require @can_move(way)
  claim never panics
  claim result.given == @given
  claim result.steps == if way == :higher { @steps + 1 } else { @steps - 1 }

  rise = way.steps * scale.step
  poses = @call.syllables.map(it => Pose { ..it.pose, pitch: it.pose.pitch + rise })
  Exercise { given: @given, steps: @steps + way.steps, call: Call(poses) }
}

// What the page says about the move. It's empty when the call is where it began.
pub fn Exercise.caption(self) -> Str {
  claim every i in 0..@call.syllables.size {
    rise = (@call.syllables[i].pose.pitch - @given.syllables[i].pose.pitch) / 100
    noun = if rise.abs() == 1 { "step" } else { "steps" }
    side = if rise > 0 { "higher" } else { "lower" }
    result == if rise == 0 { "" } else { "{rise.abs()} {noun} {side}" }
  }

  match @steps {
    -2 => "2 steps lower"
    -1 => "1 step lower"
    0 => ""
    1 => "1 step higher"
    2 => "2 steps higher"
  }
}

// A move can always be taken back, and that gives exactly the call that it was, cracks and all.
pub proof fn moving_back_restores_the_call(exercise: Exercise, way: Way, back: Way) {
  require exercise.can_move(way) and back != way
  claim exercise.moved(way).can_move(back) and exercise.moved(way).moved(back) == exercise

  same_poses_make_the_same_call(exercise.moved(way).moved(back).call, exercise.call)
}
