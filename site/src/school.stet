// The lesson that's open, and the call that the player is to answer.
import ./lessons { Lesson }
import ./studio

pub var lesson = Lesson.crack
var call_number: Size = 0

pub live call = @lesson.call(@call_number)

pub fn open(chosen: Lesson) {
  @lesson = chosen
  @call_number = Random.below(chosen.call_count())
  present_call()
}

// Skipping ahead by less than the whole count never lands on the same call.
pub fn choose_another_call() {
  count = @lesson.call_count()
  @call_number = (@call_number + 1 + Random.below(count - 1)) % count
  present_call()
}

fn present_call() {
  shape_mouth_for_call()
  listen()
}

fn shape_mouth_for_call() {
  first = @call.syllables[0].pose
  studio.choose_vowel(first.vowel)
  studio.choose_effort(first.effort)
}

pub fn listen() {
  studio.clear()
  studio.play(@call.sung(), by: :teacher)
}
