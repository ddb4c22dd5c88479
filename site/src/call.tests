import ./helpers { written }

test "a call on one tone breaks where its vowels and efforts make the singer break" {
  call = Call([
    Pose { pitch: 600 },
    Pose { pitch: 600, vowel: :ee },
    Pose { pitch: 600 },
    Pose { pitch: 600, effort: :belt },
  ])

  expect call.phrase() == written("600 ^ 600 600 v 600")
}

test "a call that starts above the cliff starts in head, which isn't a break" {
  phrase = Call([Pose { pitch: 900 }]).phrase()
  expect phrase.notes == [Note { pitch: 900, register: :head }] and phrase.breaks.is_empty()
}
