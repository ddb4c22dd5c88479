// Sums up a song from the grades of its lines, and says what's most worth mending.
import ./advice
import ./judge { Percent }
import ./line { Line }
import ./marking { is_same_tone_at }
import ./pace { LineIndex, lines_in_song }
import ./songs { Song }
import ./timing { Grade }

pub type Grades = List<Grade> where it.size == lines_in_song

pub fn song_score(grades: Grades) -> Percent {
  claim result
    == (grades[0].score() + grades[1].score() + grades[2].score() + grades[3].score()) / 4
  claim (result == 100) == every grade in grades { grade.score() == 100 }

  grades.sum(grade => Int(grade.score())) / lines_in_song
}

fn worst_line(grades: Grades) -> LineIndex {
  claim every grade in grades { grades[result].score() <= grade.score() }
  claim every earlier in 0..result { grades[result].score() < grades[earlier].score() }

  var worst: LineIndex = 0
  for index, grade in grades {
    if grade.score() < grades[worst].score() { worst = index }
  }

  worst
}

pub table line_name(index: LineIndex) -> Str {
  0    => "Line one"
  1    => "Line two"
  2    => "Line three"
  else => "Line four"
}

pub fn advise(song: Song, grades: Grades) -> Text {
  worst = worst_line(grades)
  (line, grade) = (song.line(worst), grades[worst])
  is_time_worst = grade.for_time < min(grade.verdict.for_notes, grade.verdict.for_breaks)
  words = if is_time_worst and not advice.has_missed_note(line.call, grade.verdict) {
    on_timing(line, grade)
  } else {
    advice.advise(line.call, grade.verdict)
  }

  "{line_name(worst)}: {words}"
}

// This speaks of the first note that lost the most marks.
fn on_timing(line: Line, grade: Grade) -> Text {
  // Resi never blames timing for a wrong note, so each of the line's was answered on its own tone.
  proved require every note in 0..line.call.syllables.size {
    any pair in grade.verdict.note_pairs {
      pair.call == note
        and is_same_tone_at(line.call.phrase().notes, grade.verdict.reply.notes, pair)
    }
  }

  index = grade.marks.find_where(marks => marks == grade.marks.min()) else panic("a line has notes")
  slip = grade.slips[index] else panic("a right note that lost marks was early or late")
  "Mind your timing! Your {advice.name(line.call, index)} came {slip.name}. Start each note just as the marker reaches it."
}
