import ./helpers { Move, Pause, breath_from, first_line, graded }
import ./songs { Song }

fn figures(earned: Grade) -> List<Int> {
  [earned.verdict.for_notes, earned.verdict.for_breaks, earned.for_time, earned.score()]
}

fn words(earned: Grade) -> Text { earned.slips.map(it => it?.name else "-").join(" ") }

fn shifted(pace: Pace, ms: Int) -> Grade {
  graded(first_line(from: ms, beat_ms: pace.beat_ms), pace: pace)
}

test "notes within a fifth of a beat lose nothing, and a millisecond more does" {
  for ms in [0, -120, 120] {
    expect figures(shifted(:walk, ms)) == [100, 100, 100, 100]
    expect words(shifted(:walk, ms)) == "- - - - -"
  }

  for ms in [-121, 121] { expect figures(shifted(:walk, ms)) == [100, 100, 99, 99] }
}

test "being 210 ms late costs more at a faster pace, and a whole beat costs half" {
  expect figures(shifted(:walk, 210)) == [100, 100, 50, 75]
  expect words(shifted(:walk, 210)) == "late late late late late"
  expect figures(shifted(:stroll, 210)) == [100, 100, 88, 94]
  expect figures(shifted(:dance, 210)) == [100, 100, 11, 55]
  expect figures(shifted(:walk, 600)) == [100, 100, 0, 50]
}

test "pressing early costs the first note alone" {
  earned = graded(first_line(late: [-1000]))
  expect figures(earned) == [100, 100, 80, 90] and words(earned) == "early - - - -"
}

test "a wrong tone gets no marks for time, and isn't called early or late" {
  with_b4 = graded(first_line(third: 900))
  expect figures(with_b4) == [80, 100, 80, 81] and words(with_b4) == "- - - - -"
  with_g4 = graded(first_line(third: 700))
  expect figures(with_g4) == [80, 0, 80, 36]
}

fn slipping(from: Int, to: Int) -> Grade {
  graded(first_line()[..3] + [(900, from), (1000, to)] + first_line()[3..])
}

test "a slip moves a note's start only if it comes before the note was held" {
  expect figures(slipping(2200, 2300)) == [100, 100, 100, 100]
  expect figures(slipping(1910, 2010)) == [100, 100, 90, 95]
}

test "marks come from the nearest note on the tone, and the word from the one that's paired" {
  // The first C4 is paired, and the second is an extra note.
  earned = graded([(300, -1500), (400, -900), (300, 210), (500, 1200), (1000, 1800)])
  expect earned.marks == [50, 100, 100, 0, 0] and words(earned) == "early - - - -"

  on_time = graded([(300, -1500), (400, -900), (300, 0), (500, 1200), (1000, 1800)])
  expect on_time.marks == [100, 100, 100, 0, 0] and words(on_time) == "- - - - -"
}

test "a line with no reply gets nothing" {
  (song, index) = (each(Song.all), each(0..4))
  expect figures(grade_silence(song.line(index))) == [0, 0, 0, 0]
}

test "the teacher's own singing of every line scores 100 at every pace" {
  (song, index, pace) = (each(Song.all), each(0..4), each(Pace.all))
  line = song.line(index)
  expect grade(line, pace, line.sung(pace), 0).score() == 100
}

test "a note says early or late just when it's on the right tone and lost marks" (
  song: Song,
  pace: Pace,
  moves: List<(Move, Pause)>,
  start: i8,
) {
  line = song.line(0)
  earned = grade(line, pace, breath_from(moves), 10 * Int(start))
  for index, marks in earned.marks {
    tone = line.call.syllables[index].pose.pitch / 100
    is_on_its_tone = earned.verdict.note_pairs.any(pair => {
      pair.call == index and (earned.verdict.reply.notes[pair.reply].pitch + 50) / 100 == tone
    })

    expect (advice.note_mark(line.call, earned.verdict, index) != :missed) == is_on_its_tone
    expect (earned.slips[index] is not none) == (is_on_its_tone and marks < 100)
  }
}
