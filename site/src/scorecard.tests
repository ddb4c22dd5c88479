import ./helpers { first_line, graded }
import ./timing { grade_silence }

fn late_by(ms: Int, third: Int = 1000) -> Grade { graded(first_line(from: ms, third: third)) }

fn on_first_line(grade: Grade) -> Text {
  advise(:cowbells, [grade, late_by(0), late_by(0), late_by(0)])
}

test "a song scores the average of its lines, rounded down, and Resi speaks of the worst" {
  grades: Grades = [late_by(0), late_by(210), late_by(0), grade_silence(Song.cowbells.line(3))]
  expect song_score(grades) == 68
  expect advise(:cowbells, grades).starts_with("Line four: I didn't hear “yo” on F4.")
}

test "of lines that are equally bad, Resi speaks of the earliest" {
  early = graded([(400, -210), (600, 990), (900, 1590), (600, 2790), (400, 3390)], line: 1)
  expect early.score() == late_by(210).score()
  expect advise(:cowbells, [late_by(0), early, late_by(210), late_by(0)])
    .starts_with("Line two: Mind your timing! Your “yo” on D4 came early.")
  expect on_first_line(late_by(0)).starts_with("Line one: Juchhu!")
}

test "a wrong or missing note gets a lesson's advice, whatever the Time" {
  // With a B4, Notes are 80 and Cracks 100. Time is 80, and then 79.
  expect on_first_line(late_by(each(120, 121), third: 900))
    == "Line one: I sang “ho” on C5, and you sang B4."

  // With a G4, Time is 40 and Cracks are 0.
  expect on_first_line(late_by(210, third: 700)) == "Line one: I sang “ho” on C5, and you sang G4."
  expect on_first_line(graded(first_line(from: 210)[..4]))
    .starts_with("Line one: I didn't hear “lo” on C4.")
}

test "with no wrong note, the advice is on timing only if Time is below both Notes and Cracks" {
  // With a flat C5, Notes are 95 and Cracks 100. Time is 95, and then 94.
  expect on_first_line(late_by(129, third: 960)).starts_with("Line one: Good cracks! Your “ho”")
  expect on_first_line(late_by(130, third: 960)).starts_with("Line one: Mind your timing!")

  // With a flick up to C5 in the first note, Notes are 100 and Cracks 50. Time is 50, and then 40.
  (last_late_ms, words) = each((0, "You cracked into head"), (90, "Mind your timing!"))
  notes = first_line(from: 210, late: [0, 0, 0, 0, last_late_ms])
  flicked = graded(notes[..1] + [(1000, 1350)] + notes[1..])
  expect on_first_line(flicked).starts_with("Line one: {words}")
}

type Miss = Int where -1 <= it <= 1
type Offset = Int where -190 <= it <= 190

test "however a line is sung, timing is only blamed for a note that was right and off its beat" (
  misses: [Miss; 5],
  offsets: [Offset; 5],
) {
  notes = first_line()
  words = on_first_line(
    graded(List.filled_by(5, i => (notes[i].0 + 100 * misses[i], notes[i].1 + offsets[i])))
  )

  expect words.contains("Mind your timing!")
    == (misses.all(miss => miss == 0) and offsets.any(offset => offset.abs() > 120))
}

test "advice on timing names the note that was furthest off" {
  expect on_first_line(graded(first_line(late: [-150, 0, 250])))
    .starts_with("Line one: Mind your timing! Your “ho” on C5 came late.")
}
