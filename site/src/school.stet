// Where the player is, and in a lesson, the call to answer and how the reply went.
import storage
import ./answer { judge_answer }
import ./call { Call }
import ./exercise { Exercise, Way }
import ./judge { Percent, Verdict }
import ./lessons { Lesson }
import ./pace { Pace }
import ./progress { Progress }
import ./songs { Song }
import ./studio
import ./voice { Pose }

// The fair is for whole songs, and the valley for singing freely, with no call and no score.
pub type Place = lesson(Lesson) | fair | valley

pub const places: List<Place> =
  Lesson.all.map(lesson => Place.lesson(lesson)) + [Place.fair, Place.valley]

pub fn Place.title(self) -> Str {
  match self {
    :lesson(lesson) => lesson.title
    :fair => "Village fair"
    :valley => "Echo valley"
  }
}

pub var place = Place.lesson(:crack)
var call_number: Size = 0
pub var exercise: Exercise? = Exercise(Lesson.crack.call(0))
pub var has_band = false

live saved = storage.slot("progress", Progress())
pub live progress = @saved.value

pub live lesson: Lesson? = if @place is :lesson(lesson) { lesson } else { none }
pub live call: Call? = @exercise?.call

// The reply is judged as it goes, so that its notes can light up. It's only scored once it's over.
pub live so_far: Verdict? = judge_reply()
live has_replied = @so_far is not none and not studio.is_singing
pub live was_too_short = @has_replied and @so_far?.reply.notes.is_empty() == true
pub live verdict: Verdict? = if @has_replied and not @was_too_short { @so_far } else { none }

fn judge_reply() -> Verdict? { judge_answer(try @call, try studio.sung) }

task finish_reply {
  run while @verdict is not none

  score = @verdict?.score() else return
  taught = @lesson else return
  answered = @exercise else return
  if not answered.is_moved() { @saved.change(it => it.record(taught, answered, score)) }
  shape_mouth()
}

pub fn record_song(song: Song, pace: Pace, score: Percent) {
  @saved.change(it => it.record_song(song, pace, score))
}

pub fn go_to(chosen: Place) {
  @place = chosen
  @has_band = false
  studio.clear()
  if chosen is :lesson(lesson) { @call_number = Random.below(lesson.call_count()) }
  give_call()
}

pub fn set_band(is_playing: Bool) { @has_band = is_playing }

pub fn go_on() {
  go_to(if @lesson?.next() is some(next) { :lesson(next) } else { :fair })
}

// Skipping ahead by less than the whole count never lands on the same call.
pub fn choose_another_call() {
  count = @lesson?.call_count() else return
  @call_number = (@call_number + 1 + Random.below(count - 1)) % count
  give_call()
}

fn give_call() {
  @exercise = @lesson.map(lesson => Exercise(lesson.call(@call_number)))
  present_call()
}

// A breath is scored against the call that it began with.
pub fn move_call(way: Way) {
  current = @exercise else return
  if studio.is_singing or not current.can_move(way) { return }
  @exercise = current.moved(way)
  present_call()
}

fn present_call() {
  shape_mouth()
  listen()
}

// Each try starts afresh, and not on the vowel that the last one ended with. The valley has no
// call, and its tips are for an easy oh.
fn shape_mouth() {
  pose = if @call is some(call) {
    call.syllables[0].pose
  } else {
    Pose { pitch: 0, vowel: :oh, effort: :easy }
  }

  studio.shape_mouth(pose)
}

pub fn listen() {
  if @call is some(call) {
    studio.clear()
    studio.play(call.sung(), :teacher)
  }
}
