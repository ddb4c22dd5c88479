// The lesson that's open, and the call that the player is to answer.
import storage
import ./judge { Verdict, judge }
import ./lessons { Lesson }
import ./phrase { hear }
import ./progress { Progress }
import ./studio

pub var lesson = Lesson.crack
var call_number: Size = 0

live saved = storage.slot("progress", Progress())
pub live progress = @saved.value

pub live call = @lesson.call(@call_number)

// The reply is judged as it goes, so that its notes can light up. It's only scored once it's over.
pub live so_far: Verdict? = studio.sung.map(sung => judge(@call.phrase(), hear(sung)))
live has_replied = @so_far is not none and not studio.is_singing
pub live was_too_short = @has_replied and @so_far?.reply.notes.is_empty() == true
pub live verdict: Verdict? = if @has_replied and not @was_too_short { @so_far } else { none }

task finish_reply {
  run while @verdict is not none

  score = @verdict?.score() else return
  answered = @lesson
  @saved.change(it => it.record(answered, score))
  shape_mouth_for_call()
}

pub fn open(chosen: Lesson) {
  @lesson = chosen
  @call_number = Random.below(chosen.call_count())
  present_call()
}

// Skipping ahead by less than the whole count never lands on the same call.
pub fn choose_another_call() {
  count = @lesson.call_count()
  @call_number = (@call_number + 1 + Random.below(count - 1)) % count
  present_call()
}

fn present_call() {
  shape_mouth_for_call()
  listen()
}

fn shape_mouth_for_call() {
  first = @call.syllables[0].pose
  studio.choose_vowel(first.vowel)
  studio.choose_effort(first.effort)
}

pub fn listen() {
  studio.clear()
  studio.play(@call.sung(), by: :teacher)
}
