import ./helpers { graded }
import ./timing { grade_silence }

fn late_by(ms: Int, third: Int = 1000) -> Grade {
  graded([(300, ms), (500, 1200 + ms), (third, 1800 + ms), (500, 3000 + ms), (300, 3600 + ms)])
}

fn on_first_line(grade: Grade) -> Text {
  advise(:cowbells, [grade, late_by(0), late_by(0), late_by(0)])
}

test "a song scores the average of its lines, rounded down, and Resi speaks of the worst" {
  grades: Grades = [late_by(0), late_by(210), late_by(0), grade_silence(Song.cowbells.line(3))]
  expect song_score(grades) == 68
  expect advise(:cowbells, grades).starts_with("Line four: I didn't hear “yo” on F4.")
}

test "of lines that are equally bad, Resi speaks of the earliest" {
  expect advise(:cowbells, [late_by(0), late_by(-210), late_by(210), late_by(0)])
    .starts_with("Line two: Mind your timing! Your “yo” on D4 came early.")
  expect on_first_line(late_by(0)).starts_with("Line one: Juchhu!")
}

test "the advice is on timing only if Time is below both Notes and Cracks" {
  // With a B4, Notes are 80 and Cracks 100. Time is 80, and then 79.
  expect on_first_line(late_by(120, third: 900)) == "Line one: I sang “ho” on C5, and you sang B4."
  expect on_first_line(late_by(121, third: 900))
    .starts_with("Line one: Mind your timing! Your “ho” on C5 didn't come on its beat.")

  // With a G4, Time is 40 and Cracks are 0.
  expect on_first_line(late_by(210, third: 700)) == "Line one: I sang “ho” on C5, and you sang G4."
}

test "advice on timing names the note that was furthest off" {
  expect on_first_line(graded([(300, -150), (500, 1200), (1000, 2050), (500, 3000), (300, 3600)]))
    .starts_with("Line one: Mind your timing! Your “ho” on C5 came late.")
}
