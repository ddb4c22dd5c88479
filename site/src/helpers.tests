import ./breath { Across, Breath, Millis }
import ./call { Call }
import ./display { Sheet }
import ./exercise { Exercise, Way }
import ./lessons { Lesson }
import ./pace { LineIndex, Pace }
import ./scale { Pitch, Tone }
import ./phrase { Note, Phrase }
import ./songs { Song }
import ./timing { Grade, grade }
import ./voice { Effort, Pose, Register, Vowel }

// A breath on "oh" that holds each pitch for the time beside it.
pub fn breath_of(holds: [(Pitch, Millis)]) -> Breath {
  var sung = Breath(Pose { pitch: holds[0].0 }, 0)
  for (pitch, ms) in holds {
    sung.steer(Pose { pitch }, 0)
    sung.hold(ms)
  }

  sung
}

// One thing that a player can do. Most change a single control, so that many cracks come from a
// vowel or an effort alone.
pub type Wobble = Int where -70 <= it <= 70
pub type Move = leap(Tone) | wobble(Wobble) | vowel(Vowel) | effort(Effort) | walk(Across)
pub type Pause = Int where 0 <= it <= 300

// A breath that starts on the cliff, and makes each move and then holds it.
pub fn breath_from(moves: [(Move, Pause)]) -> Breath {
  var pose = Pose { pitch: 600 }, across: Across = 0
  var sung = Breath(pose, across)
  for (move, pause) in moves {
    match move {
      :leap(tone) => pose.pitch = tone.pitch()
      :wobble(by) => pose.pitch = (pose.pitch + by).clamp(0, 1400)
      :vowel(vowel) => pose.vowel = vowel
      :effort(effort) => pose.effort = effort
      :walk(to) => across = to
    }

    sung.steer(pose, across)
    sung.hold(pause)
  }

  sung
}

// Reads a phrase such as "300 ^ 1000 v 300", where ^ is a break into head and v is one into chest.
pub fn written(text: Str) -> Phrase {
  var phrase = Phrase()
  var register = Register.chest
  for word in text.words() {
    if word.to_int() is some(pitch) {
      phrase.add_note(Note { pitch, register })
    } else {
      register = if word == "^" { :head } else { :chest }
      phrase.add_break(register)
    }
  }

  phrase
}

// A person's two hands are never quite together, so this changes the keys before each leap or
// after it. The leap itself takes its time, too.
pub fn sung_by_hand(call: Call, are_keys_early: Bool) -> Breath {
  var sung = Breath(call.syllables[0].pose, 0)
  for syllable in call.syllables {
    (from, to) = (sung.latest().singer.pose, syllable.pose)
    for tenth in 0..=10 {
      pitch = from.pitch + (to.pitch - from.pitch) * tenth / 10
      sung.steer(Pose { ..if are_keys_early { to } else { from }, pitch }, 0)
      sung.hold(30)
    }

    sung.steer(to, 0)
    sung.hold(400)
  }

  sung
}

// Cowbells' first line is C4 E4 C5 E4 C4. This gives each pitch, and when it starts if the first
// beat is at `from`. Each of the first notes may be `late` by so many ms, and the `third` off
// pitch.
pub fn first_line(
  from: Int = 0,
  beat_ms: Int = 600,
  late: [Int] = [],
  third: Pitch = 1000,
) -> List<(Pitch, Int)> {
  notes: List<(Pitch, Int)> = [(300, 0), (500, 2), (third, 3), (500, 5), (300, 6)]
  List.filled_by(5, i => (notes[i].0, from + notes[i].1 * beat_ms + (late.get(i) else 0)))
}

// Grades a reply to a line of the first song, which jumps to each pitch at the time beside it.
// Times are from the line's first beat.
pub fn graded(jumps: [(Pitch, Int)], pace: Pace = :walk, line: LineIndex = 0) -> Grade {
  holds: List<(Pitch, Millis)> = List.filled_by(jumps.size, i => {
    end = jumps.get(i + 1)?.1 else (9 * pace.beat_ms)
    (jumps[i].0, end - jumps[i].1)
  })

  grade(Song.cowbells.line(line), pace, breath_of(holds), jumps[0].1)
}

// Each of the lesson's calls, where it's given and everywhere that it can be moved to.
pub fn exercises_of(lesson: Lesson) -> List<Exercise> {
  var exercises = List<Exercise>()
  for number in 0..lesson.call_count() {
    exercises.push(Exercise(lesson.call(number)))
    for way in Way.all {
      var exercise = Exercise(lesson.call(number))
      while exercise.can_move(way) {
        exercise = exercise.moved(way)
        exercises.push(exercise)
      }
    }
  }

  exercises
}

pub fn sheets_of_calls() -> List<Sheet> {
  Lesson.all
    .flat_map(lesson => List.filled_by(lesson.call_count(), number => lesson.call(number)))
    .map(call => Sheet { call, spans: call.spans() })
}

pub fn sheets_of_moved_calls() -> List<Sheet> {
  Lesson.all
    .flat_map(lesson => exercises_of(lesson).filter(exercise => exercise.is_moved()))
    .map(exercise => Sheet { call: exercise.call, spans: exercise.call.spans() })
}

pub fn sheets_of_lines() -> List<Sheet> {
  Song.all.flat_map(song => List.filled_by(4, index => Sheet {
    call: song.line(index).call,
    spans: song.line(index).spans(),
  }))
}
