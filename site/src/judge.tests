import ./helpers { written }

fn marks(call: Str, reply: Str) -> (Int, Int) {
  verdict = judge(written(call), written(reply))
  (verdict.for_notes, verdict.for_breaks)
}

const there_and_back = "300 500 ^ 1000 v 300"

test "an exact reply gets full marks" { expect marks(there_and_back, there_and_back) == (100, 100) }

test "the right notes without the breaks get half marks" {
  expect marks(there_and_back, "300 500 1000 300") == (100, 0)
  expect judge(written(there_and_back), written("300 500 1000 300")).score() == 50
}

test "a note's marks fall with its distance, whether it's sharp or flat" {
  expect marks(there_and_back, "320 480 ^ 1000 v 300") == (100, 100)
  expect marks(there_and_back, "340 500 ^ 960 v 300") == (87, 100)
}

test "a wrong note doesn't cost the breaks around it" {
  expect marks(there_and_back, "300 500 ^ 1200 v 300") == (75, 100)
}

test "a break that comes a note early is both missed and stray" {
  expect marks(there_and_back, "300 ^ 500 1000 v 300") == (100, 33)
}

test "a break the wrong way doesn't count" { expect marks("300 ^ 1000", "300 v 1000") == (100, 0) }

test "a break is matched once, however often the voice cracks there" {
  expect marks("300 ^ 1000", "300 ^ v ^ 1000") == (100, 33)
}

test "of two cracks in one place, the first lands, even after a crack that was missed" {
  verdict = judge(written("300 ^ 1000 v 300"), written("^ 300 1000 v ^ v 300"))
  expect verdict.break_pairs == [Pair { call: 1, reply: 1 }]
}

test "one break can't answer two" {
  expect marks("300 ^ 1000 v 300 ^ 1000", "300 ^ 1000") == (50, 33)
}

test "the right notes in the wrong order aren't the tune" {
  expect marks("100 300 500", "500 300 100").0 == 33
}

test "a note held on the way costs a little, and doesn't shift the rest" {
  expect marks(there_and_back, "300 400 500 700 ^ 1000 v 300") == (88, 100)
}

test "a break may come on the note before the leap, or the note after it" {
  expect marks("500 ^ 700", "500 ^ 500 700") == (94, 100)
  expect marks("500 ^ 700", "500 700 ^ 700") == (94, 100)
}

test "a note that answers two equally well answers the one that lands more cracks" {
  expect marks("300 ^ 1000 v 300", "300 ^ v") == (33, 100)
  expect marks("300 ^ 1000 v 300", "^ v 300") == (33, 100)
}

test "no number of cracks makes up for a single point" {
  expect marks("300 ^ 1000 v 321", "^ v 300") == (33, 0)
}

test "if as many cracks land either way, the earlier notes count before the earlier cracks" {
  verdict = judge(written("^ v 300 ^ v"), written("300 ^ v 300"))
  expect verdict.note_pairs == [Pair { call: 0, reply: 0 }]
  expect verdict.break_pairs == [Pair { call: 2, reply: 0 }, Pair { call: 3, reply: 1 }]
}

test "of two notes that answer one equally well, the earlier does" {
  verdict = judge(written("300 ^ 1000"), written("200 400 ^ 1000"))
  expect verdict.note_pairs == [Pair { call: 0, reply: 0 }, Pair { call: 1, reply: 2 }]
}

test "a note that's sung in both registers answers in the call's" {
  verdict = judge(written("300 ^ 700"), written("300 700 ^ 700"))
  expect verdict.note_pairs == [Pair { call: 0, reply: 0 }, Pair { call: 1, reply: 2 }]
}

fn score(call: Str, reply: Str) -> Int { judge(written(call), written(reply)).score() }

test "a star takes three notes of five on the right tone" {
  expect score("100 300 500 700 ^ 1000", "100 300 ^") == 59
  expect score("100 300 500 700 ^ 1000", "100 300 500 ^") == 80
}

test "a note is on the right tone if it's nearest to it, in tune or not, in either register" {
  expect ["449", "450", "549", "550"].map(pitch => score("300 500 ^ 1000", "300 {pitch} ^"))
    == [59, 77, 77, 59]
  expect judge(written("300 700 ^ 1000"), written("300 ^ 700")).has_enough_notes
}

test "extra notes don't count against the half that a star takes" {
  expect score("300 ^ 1000", "300 100 0 100 ^ 1200") == 66
}

test "silence gets nothing" { expect marks(there_and_back, "") == (0, 0) }

test "stars come at 60, 80 and 95" {
  expect [59, 60, 79, 80, 94, 95].map(score => stars(score)) == [0, 1, 1, 2, 2, 3]
}

// The rest is a slow model of the alignment, from README.md, which tries every way there is.
type Pairs = List<(Int, Int)>

fn every_pairing(call: Int, reply: Int) -> List<Pairs> {
  var found: List<Pairs> = [[]]
  for last_call in 0..call {
    for last_reply in 0..reply {
      for earlier in every_pairing(last_call, last_reply) {
        found.push(earlier + [(last_call, last_reply)])
      }
    }
  }

  found
}

fn plain_points(wanted: Note, sung: Note) -> Int {
  for_tuning = ((100 - (wanted.pitch - sung.pitch).abs()) * 5 / 4).clamp(0, 100)
  1 + for_tuning + if wanted.register == sung.register { 20 } else { 0 }
}

fn plainly_lands(wanted: Break, sung: Break, notes: Pairs) -> Bool {
  wanted.into == sung.into
    and notes.all(((i, j)) => (i < wanted.notes_before) == (j < sung.notes_before))
}

fn align_by_search(call: Phrase, reply: Phrase) -> (Pairs, Pairs) {
  var ranked = List<(Int, Int, Pairs, Pairs)>()
  for notes in every_pairing(call.notes.size, reply.notes.size) {
    points = notes.sum(((i, j)) => plain_points(call.notes[i], reply.notes[j]))
    for breaks in every_pairing(call.breaks.size, reply.breaks.size) {
      if breaks.all(((i, j)) => plainly_lands(call.breaks[i], reply.breaks[j], notes)) {
        ranked.push((-points, -breaks.size, notes, breaks))
      }
    }
  }

  (_, _, notes, breaks) = ranked.min() else panic("pairing nothing is always a way")
  (notes, breaks)
}

// With so few pitches there are many ties. 336 has 80 marks for 300, which ties with a register.
table Word | text: Str {
  low      | "300"
  sharp    | "336"
  high     | "700"
  up       | "^"
  down     | "v"
}

fn phrase_of(words: [Word?]) -> Phrase { written(words.filter_map(word => word?.text).join(" ")) }

test "the alignment is the one that a search of them all finds" (
  tries: [([Word?; 7], [Word?; 8]); 10],
) {
  set_time_limit(120s)
  for (call_words, reply_words) in tries {
    (call, reply) = (phrase_of(call_words), phrase_of(reply_words))
    verdict = judge(call, reply)
    notes: Pairs = verdict.note_pairs.map(pair => (Int(pair.call), Int(pair.reply)))
    breaks: Pairs = verdict.break_pairs.map(pair => (Int(pair.call), Int(pair.reply)))
    expect (notes, breaks) == align_by_search(call, reply)
  }
}
