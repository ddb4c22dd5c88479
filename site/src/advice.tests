import ./helpers { written }
import ./judge { judge }
import ./lessons { Lesson }

// This call is C4 and E4 in chest, and then C5 in head.
fn advice_for(reply: Str) -> Text {
  call = Lesson.crack.call(0)
  advise(call, judge(call.phrase(), written(reply)))
}

test "the advice names the first thing that went wrong" {
  expect advice_for("300 ^ 1000").starts_with("I didn't hear “lo” on E4.")
  expect advice_for("300 400 ^ 1100") == "I sang “lo” on E4, and you sang D4."
  expect advice_for("300 ^ 500 1000").starts_with("I missed the crack on the way to “ho” on C5.")
  expect advice_for("300 ^ v 500 ^ 1000").starts_with("You cracked into head after your C4,")
  expect advice_for("v 300 500 ^ 1000").starts_with("You cracked into chest before your first")
  expect advice_for("300 460 ^ 1000").contains("“lo” on E4 was a little flat")
  expect advice_for("300 500 ^ 1030").contains("“ho” on C5 was a little sharp")
  expect advice_for("300 400 500 ^ 1000").contains("You also held 1 note that I didn't.")
}

test "a crack that needs a vowel says which" {
  call = Lesson.vowels.call(0)
  expect advise(call, judge(call.phrase(), written("300 700 500 700")))
    == "I missed the crack on the way to “hee” on G4. Switch to “ee” just as you leap."
}

test "only a perfect reply is called perfect" (pitches: [scale.Pitch; 3], break_at: u8) {
  call = Lesson.crack.call(0)
  var words = [300, 500, 1000].map(pitch => "{pitch}").list()
  if break_at > 127 { words[break_at % 3] = "{pitches[break_at % 3]}" }
  words.insert(break_at % 4, "^")
  verdict = judge(call.phrase(), written(words.join(" ")))
  expect advise(call, verdict).starts_with("Juchhu!") == (verdict.score() == 100)
}
