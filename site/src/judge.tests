import ./helpers { written }

fn marks(call: Str, reply: Str) -> (Int, Int) {
  verdict = judge(written(call), written(reply))
  (verdict.for_notes, verdict.for_breaks)
}

const there_and_back = "300 500 ^ 1000 v 300"

test "an exact reply gets full marks" { expect marks(there_and_back, there_and_back) == (100, 100) }

test "the right notes without the breaks get half marks" {
  expect marks(there_and_back, "300 500 1000 300") == (100, 0)
  expect judge(written(there_and_back), written("300 500 1000 300")).score() == 50
}

test "a note's marks fall with its distance, whether it's sharp or flat" {
  expect marks(there_and_back, "320 480 ^ 1000 v 300") == (100, 100)
  expect marks(there_and_back, "340 500 ^ 960 v 300") == (87, 100)
}

test "a wrong note doesn't cost the breaks around it" {
  expect marks(there_and_back, "300 500 ^ 1200 v 300") == (75, 100)
}

test "a break that comes a note early is both missed and stray" {
  expect marks(there_and_back, "300 ^ 500 1000 v 300") == (100, 33)
}

test "a break the wrong way doesn't count" { expect marks("300 ^ 1000", "300 v 1000") == (100, 0) }

test "a break is matched once, however often the voice cracks there" {
  expect marks("300 ^ 1000", "300 ^ v ^ 1000") == (100, 33)
}

test "of two cracks in one place, the first lands, even after a crack that was missed" {
  verdict = judge(written("300 ^ 1000 v 300"), written("^ 300 1000 v ^ v 300"))
  expect verdict.break_pairs == [Pair { call: 1, reply: 1 }]
}

test "one break can't answer two" {
  expect marks("300 ^ 1000 v 300 ^ 1000", "300 ^ 1000") == (50, 33)
}

test "the right notes in the wrong order aren't the tune" {
  expect marks("100 300 500", "500 300 100").0 == 33
}

test "a note held on the way costs a little, and doesn't shift the rest" {
  expect marks(there_and_back, "300 400 500 700 ^ 1000 v 300") == (88, 100)
}

test "a break may come on the note before the leap, or the note after it" {
  expect marks("500 ^ 700", "500 ^ 500 700") == (94, 100)
  expect marks("500 ^ 700", "500 700 ^ 700") == (94, 100)
}

// The notes are aligned first, without a look ahead at what that does for the cracks.
test "a note that answers two equally well answers the earlier, and the cracks go by that" {
  expect marks("300 ^ 1000 v 300", "300 ^ v") == (33, 100)
  expect marks("300 ^ 1000 v 300", "^ v 300") == (33, 0)
}

test "of two notes that answer one equally well, the earlier does" {
  verdict = judge(written("300 ^ 1000"), written("200 400 ^ 1000"))
  expect verdict.note_pairs == [Pair { call: 0, reply: 0 }, Pair { call: 1, reply: 2 }]
}

test "a note that's sung in both registers answers in the call's" {
  verdict = judge(written("300 ^ 700"), written("300 700 ^ 700"))
  expect verdict.note_pairs == [Pair { call: 0, reply: 0 }, Pair { call: 1, reply: 2 }]
}

test "silence gets nothing" { expect marks(there_and_back, "") == (0, 0) }

test "stars come at 60, 80 and 95" {
  expect [59, 60, 79, 80, 94, 95].map(score => stars(score)) == [0, 1, 1, 2, 2, 3]
}
