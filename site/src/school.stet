// In a lesson: the call to answer, and how the reply went.
import ./advice
import ./answer { judge_answer }
import ./bests
import ./call { Call }
import ./display { Display, Sheet }
import ./exercise { Exercise, Way }
import ./judge { Verdict }
import ./lessons { Lesson }
import ./places
import ./scale { Tone }
import ./studio

var call_number: Size = 0
pub var exercise = Exercise(Lesson.crack.call(0))
live sheet = Sheet { call: @exercise.call, spans: @exercise.call.spans() }

// Outside a lesson there's no call, so nothing here is judged and its keys do nothing.
live lesson: Lesson? = if places.current is :lesson(lesson) { lesson } else { none }
live call: Call? = if @lesson is none { none } else { @exercise.call }

// The reply is judged as it goes, so that its notes can light up. It's only marked once it's over.
live so_far: Verdict? = judge_reply()
live has_replied = @so_far is not none and not studio.is_singing
live was_too_short = @has_replied and @so_far?.reply.notes.is_empty() == true
pub live marked: Verdict? = if @has_replied and not @was_too_short { @so_far } else { none }

fn judge_reply() -> Verdict? { judge_answer(try @call, try studio.sung) }

pub fn display(lesson: Lesson) -> Display {
  Display {
    heading: "Lesson {Int(lesson) + 1}, with Resi",
    speech: speech(lesson),
    sheet: @sheet,
    is_readout_low: needs_the_top(@exercise),
    so_far: @so_far,
    marked: @marked,
    score: @marked?.score(),
  }
}

fn speech(lesson: Lesson) -> Text {
  if @marked is some(verdict) { return advice.advise(@exercise.call, verdict) }
  if @was_too_short {
    return "Keep holding! The voice only sounds while you press, and each note needs a moment."
  }

  // A lesson's teaching is about cracks, so it doesn't suit a call that's been moved clear of them.
  if @exercise.call.has_crack() { lesson.teaching() } else { advice.no_crack }
}

// A call that's been moved up past E5 would run under the readout, and leaves room for it below.
pub fn needs_the_top(exercise: Exercise) -> Bool {
  exercise.steps > 0 and exercise.call.syllables.any(it => it.pose.pitch > Tone.e5.pitch())
}

task finish_reply {
  run while @marked is not none

  score = @marked?.score() else return
  taught = @lesson else return
  bests.record_lesson(taught, @exercise, score)
  shape_mouth()
}

pub fn begin(lesson: Lesson) { give_call(lesson, Random.below(lesson.call_count())) }

// Skipping ahead by less than the whole count never lands on the same call.
pub fn choose_another_call() {
  taught = @lesson else return
  count = taught.call_count()
  give_call(taught, (@call_number + 1 + Random.below(count - 1)) % count)
}

fn give_call(lesson: Lesson, number: Size) {
  @call_number = number
  @exercise = Exercise(lesson.call(number))
  present_call()
}

// A breath is scored against the call that it began with.
pub fn move_call(way: Way) {
  current = @exercise
  if @call is none or studio.is_singing or not current.can_move(way) { return }
  @exercise = current.moved(way)
  present_call()
}

fn present_call() {
  shape_mouth()
  listen()
}

// Each try starts afresh, and not on the vowel that the last one ended with.
fn shape_mouth() { studio.shape_mouth(@exercise.call.syllables[0].pose) }

pub fn listen() {
  if @call is some(call) {
    studio.clear()
    studio.play(call.sung(), :teacher)
  }
}
