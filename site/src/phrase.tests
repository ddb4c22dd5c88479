import ./helpers { Move, Pause, breath_from, breath_of, written }

fn pitches(phrase: Phrase) -> List<Pitch> { phrase.notes.map(note => note.pitch) }

test "tones that a glide passes through aren't notes" {
  phrase = hear(breath_of([(300, 200), (400, 199), (500, 40), (700, 300)]))
  expect pitches(phrase) == [300, 700] and phrase.breaks.is_empty()
}

test "a note's pitch is its average over time" {
  expect pitches(hear(breath_of([(340, 100), (300, 300)]))) == [310]
}

test "a note that wobbles away and comes back is one note" {
  expect pitches(hear(breath_of([(300, 300), (400, 50), (320, 300)]))) == [310]
}

test "a note's average leaves out the wobble, and weighs each part by its length" {
  expect pitches(hear(breath_of([(260, 600), (200, 199), (300, 200)]))) == [270]
}

test "two short stays on a tone don't add up to a note" {
  expect hear(breath_of([(300, 199), (400, 1), (300, 199)])) == Phrase {}
}

test "a tone that's sung again after a break is a new note" {
  phrase = hear(breath_of([(700, 300), (900, 20), (700, 300)]))
  expect phrase.notes
    == [Note { pitch: 700, register: :chest }, Note { pitch: 700, register: :head }]
  expect phrase.breaks == [Break { into: :head, notes_before: 1 }]
}

test "breaks are heard before the first note and after the last, however short" {
  phrase = hear(breath_of([(900, 0), (300, 300), (900, 0)]))
  expect phrase.breaks
    == [Break { into: :chest, notes_before: 0 }, Break { into: :head, notes_before: 1 }]
}

test "a tap has no notes" { expect hear(breath_of([(300, 0)])) == Phrase {} }

test "a vowel or an effort that cracks a held tone makes a break and a new note" {
  sung =
    breath_from([(:walk(0), 200), (:vowel(:ee), 200), (:vowel(:oh), 200), (:effort(:belt), 200)])
  expect hear(sung) == written("600 ^ 600 v 600")
}

test "a vowel or an effort that doesn't crack a held tone leaves it one note" {
  sung = breath_from([(:walk(0), 70), (:vowel(:oo), 70), (:effort(:belt), 60)])
  expect hear(sung) == written("600")
}

test "every flip is heard as a break, and nothing else is" (holds: List<(Pitch, u8)>) {
  sung = breath_of([(0, 0)] + holds.map(((pitch, ms)) => (pitch, Int(ms) * 3)))
  expect hear(sung).breaks.map(heard => heard.into)
    == sung.flips().map(flip => flip.singer.register)
}

test "so is every flip that a vowel or an effort makes" (moves: List<(Move, Pause)>) {
  sung = breath_from(moves)
  expect hear(sung).breaks.map(heard => heard.into)
    == sung.flips().map(flip => flip.singer.register)
}

fn starts(holds: [(Pitch, Millis)]) -> List<Millis> { hear_in_time(breath_of(holds)).starts }

test "a note starts with its hold, and not with the glide before it or once it's long enough" {
  expect starts([(300, 500), (400, 60), (480, 30), (500, 400)]) == [0, 560]
}

test "a note that slips keeps its start, unless it hadn't been held for long enough by then" {
  expect starts([(1000, 400), (900, 100), (1000, 700)]) == [0]
  expect starts([(1000, 110), (900, 100), (1000, 990)]) == [210]
}

test "a tone that's sung again after a break starts again" {
  expect starts([(700, 300), (900, 20), (700, 300)]) == [0, 320]
}
