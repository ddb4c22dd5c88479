import ./answer { judge_answer }
import ./breath { Breath }
import ./helpers { sung_by_hand }
import ./judge { stars }

fn calls_of(lesson: Lesson) -> List<Call> {
  List.filled_by(lesson.call_count(), number => lesson.call(number))
}

fn score(call: Call, reply: Breath) -> Int { judge_answer(call, reply).score() }

// Sings the call's tune on a plain "oh", without touching a key.
fn on_plain_oh(call: Call) -> Call {
  Call(call.syllables.map(syllable => Pose { pitch: syllable.pose.pitch }))
}

test "every call is short, stays between G3 and G5, and has a break" {
  lesson = each(Lesson.all)
  for call in calls_of(lesson) {
    expect 3 <= call.syllables.size <= 8
    expect call.syllables.all(syllable => 195.9 < scale.hertz(syllable.pose.pitch) < 784.1)
    expect call.syllables[0].register == :chest and not call.phrase().breaks.is_empty()
  }
}

test "a lesson's calls are all different" {
  lesson = each(Lesson.all)
  calls = calls_of(lesson)
  expect calls.all(call => calls.count(other => other == call) == 1)
}

test "the first three lessons need no keys" {
  lesson = each(Lesson.all[..3])
  for call in calls_of(lesson) { expect on_plain_oh(call) == call and not call.needs_keys() }
}

test "the later lessons can't be mastered by the tune alone" {
  lesson = each(Lesson.all[3..])
  for call in calls_of(lesson) { expect stars(score(call, on_plain_oh(call).sung())) < 3 }
}

test "every call can get three stars with the keys a little early or a little late" {
  (lesson, are_keys_early) = (each(Lesson.all), each(true, false))
  for call in calls_of(lesson) {
    expect stars(score(call, sung_by_hand(call, are_keys_early))) == 3
  }
}

test "every call on the ledge has one note in both registers" {
  for call in calls_of(:ledge) {
    notes = call.phrase().notes
    expect notes[1].pitch == notes[3].pitch
      and notes[1].register == :chest
      and notes[3].register == :head
  }
}

test "a call is spelled as it's sung" {
  call = Lesson.summit.call(0)
  expect List.filled_by(8, index => call.word(index)).join("-") == "yo-lay-hee-hoo-la-hee-lo-hoo"
}

test "a key is asked for wherever the vowel changes, even back to oh" {
  call = Lesson.vowels.call(0)
  expect List.filled_by(4, index => call.new_vowel(index)?.name else "-") == ["-", "ee", "oh", "ee"]
}
