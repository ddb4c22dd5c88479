import ./advice { advise }
import ./helpers { Move, Pause, breath_from }
import ./lessons { Lesson }

fn held_for(call: Call, ms: breath.Millis) -> Breath {
  var sung = Breath(call.syllables[0].pose, 0)
  for syllable in call.syllables {
    sung.steer(syllable.pose, 0)
    sung.hold(ms)
  }

  sung
}

test "a fifth of a second on each syllable of a call is enough, and any less isn't" {
  lesson = each(Lesson.all)
  for number in 0..lesson.call_count() {
    call = lesson.call(number)
    expect judge_answer(call, held_for(call, 200)).score() == 100
    expect stars(judge_answer(call, held_for(call, 199)).score()) == 0
  }
}

test "any breath gets advice, and praise only for full marks" (
  lesson: Lesson,
  number: Size,
  moves: List<(Move, Pause)>,
) {
  call = lesson.call(number)
  verdict = judge_answer(call, breath_from(moves))
  expect advise(call, verdict).starts_with("Juchhu!") == (verdict.score() == 100)
}

test "whichever notes of a call are hurried, its cracks all land, and a star takes half of the notes" {
  set_time_limit(120s)
  lesson = each(Lesson.all)
  for number in 0..lesson.call_count() {
    call = lesson.call(number)
    for hurried in 0..1 << call.syllables.size {
      var sung = Breath(call.syllables[0].pose, 0)
      for index, syllable in call.syllables {
        sung.steer(syllable.pose, 0)
        sung.hold(if (hurried >> index) % 2 == 1 { 100 } else { 400 })
      }

      verdict = judge_answer(call, sung)
      expect verdict.for_breaks == 100
      expect (stars(verdict.score()) > 0) == (2 * verdict.reply.notes.size >= call.syllables.size)
    }
  }
}
