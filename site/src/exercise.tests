import ./answer { judge_answer }
import ./helpers { exercises_of, written }
import ./lessons { Lesson }

fn on_oh(pitches: [scale.Pitch]) -> Exercise {
  Exercise(Call(pitches.map(pitch => Pose { pitch })))
}

// The captions that the exercise goes through, until it can go no further this way.
fn captions(from: Exercise, way: Way) -> List<Text> {
  var exercise = from, seen = List<Text>()
  while exercise.can_move(way) {
    exercise = exercise.moved(way)
    seen.push(exercise.caption())
  }

  seen
}

test "a call moves two steps either way from where it was given" {
  exercise = on_oh([300, 500, 1000])
  expect captions(exercise, :higher) == ["1 step higher", "2 steps higher"]
  expect captions(exercise.moved(:higher).moved(:higher), :lower)
    == ["1 step higher", "", "1 step lower", "2 steps lower"]
}

test "a call stops sooner if any of its notes would leave the singer's range" {
  expect captions(on_oh([500, 0, 1000]), :lower).is_empty()
  expect captions(on_oh([500, 1400, 300]), :higher).is_empty()
  expect captions(on_oh([100, 1300]), :lower) == ["1 step lower"]
  expect captions(on_oh([100, 1300]), :higher) == ["1 step higher"]
}

test "the cliff stays where it is, so a crack can change its place or go" {
  exercise = on_oh([300, 1000, 500, 300])
  expect exercise.moved(:lower).call.phrase() == written("200 ^ 900 v 400 200")
  expect exercise.moved(:higher).call.phrase() == written("400 ^ 1100 600 v 400")
  expect exercise.moved(:lower).moved(:lower).call.phrase() == written("100 800 300 100")
}

test "the teacher's own singing of every call gets full marks, moved or not" {
  set_time_limit(120s)
  for exercise in exercises_of(each(Lesson.all)) {
    expect judge_answer(exercise.call, exercise.call.sung()).score() == 100
  }
}

// The proof that singing a call back scores 100 is for calls like these.
test "every call, moved or not, is on the scale, and no syllable sounds like the one before it" {
  for exercise in exercises_of(each(Lesson.all)) {
    notes = exercise.call.phrase().notes
    expect notes.all(note => note.pitch % 100 == 0)
    for i in 1..notes.size { expect notes[i] != notes[i - 1] }
  }
}
