import ./answer { judge_answer }
import ./breath { Breath }
import ./helpers { Wobble, exercises_of, written }
import ./judge { judge }
import ./lessons { Lesson }
import ./voice { Pose }

// This call is C4 and E4 in chest, and then C5 in head.
fn advice_for(reply: Str) -> Text {
  call = Lesson.crack.call(0)
  advise(call, judge(call.phrase(), written(reply)))
}

test "the advice names the first thing that went wrong" {
  expect advice_for("300 ^ 1000").starts_with("I didn't hear “lo” on E4.")
  expect advice_for("300 400 ^ 1100") == "I sang “lo” on E4, and you sang D4."
  expect advice_for("300 ^ 500 1000").starts_with("I missed the crack on the way to “ho” on C5.")
  expect advice_for("300 ^ v 500 ^ 1000").starts_with("You cracked into head after your C4,")
  expect advice_for("v 300 500 ^ 1000").starts_with("You cracked into chest before your first")
  expect advice_for("300 460 ^ 1000").contains("“lo” on E4 was a little flat")
  expect advice_for("300 500 ^ 1030").contains("“ho” on C5 was a little sharp")
  expect advice_for("300 400 500 ^ 1000").contains("You also held 1 note that I didn't.")
}

test "a crack that needs a vowel says which" {
  call = Lesson.vowels.call(0)
  expect advise(call, judge(call.phrase(), written("300 700 500 700")))
    == "I missed the crack on the way to “hee” on G4. Switch to “ee” just as you leap."
}

test "only a perfect reply is called perfect" (pitches: [scale.Pitch; 3], break_at: u8) {
  call = Lesson.crack.call(0)
  var words = [300, 500, 1000].map(pitch => "{pitch}").list()
  if break_at > 127 { words[break_at % 3] = "{pitches[break_at % 3]}" }
  words.insert(break_at % 4, "^")
  verdict = judge(call.phrase(), written(words.join(" ")))
  expect advise(call, verdict).starts_with("Juchhu!") == (verdict.score() == 100)
}

const calls_with_no_crack: List<Call> = Lesson.all
  .flat_map(lesson => exercises_of(lesson).map(exercise => exercise.call))
  .filter(call => call.phrase().breaks.is_empty())

test "every call that has no crack stays in chest" {
  expect calls_with_no_crack.size == 64
  for call in calls_with_no_crack { expect call.syllables.all(it => it.register == :chest) }
}

type Liberty = as_written | skipped | off_by(Wobble) | after_an_extra_note | after_a_flick

fn sung_freely(call: Call, at: Size, liberty: Liberty) -> Breath {
  var sung = Breath(call.syllables[0].pose, 0)
  for index, syllable in call.syllables {
    pitch = syllable.pose.pitch
    holds: List<(Int, Int)> = match if index == at { liberty } else { Liberty.as_written } {
      :as_written => [(pitch, 300)]
      :skipped => []
      :off_by(wobble) => [(max(pitch + wobble, 0), 300)]
      :after_an_extra_note => [((pitch - 100).abs(), 300), (pitch, 300)]
      :after_a_flick => [(1400, 60), (pitch, 300)]
    }

    for (held, ms) in holds {
      sung.steer(Pose { ..syllable.pose, pitch: held }, 0)
      sung.hold(ms)
    }
  }

  sung
}

test "of a call with no crack, Resi only speaks of cracks to say so, or to point out a stray one" (
  at: u8,
  liberty: Liberty,
) {
  for call in calls_with_no_crack {
    verdict = judge_answer(call, sung_freely(call, Int(at) % call.syllables.size, liberty))
    words = advise(call, verdict)
    if verdict.score() == 100 {
      expect words
        == "Juchhu! Every note true. Moved here, the call stays in chest and has no crack."
    } else if words.contains("crack") {
      expect not verdict.reply.breaks.is_empty() and words.starts_with("You cracked into")
    }
  }
}
