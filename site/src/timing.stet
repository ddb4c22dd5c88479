// Grades a reply to a line of a song: as in a lesson, and then for its time.
import ./advice { paired_on_tone }
import ./answer { judge_answer }
import ./breath { Breath }
import ./judge { Percent, Verdict, judge }
import ./line { Line }
import ./pace { Pace }
import ./phrase { Hearing, Phrase, hear_in_time }
import ./scale { nearest_tone }
import ./timekeeping { Attempt, marks_when_off }

pub type Slip = early | late

// `marks` and `slips` have an item for each of the line's notes.
pub data Grade { verdict: Verdict, marks: List<Percent>, slips: List<Slip?>, for_time: Percent }

pub fn Grade.score(self) -> Percent {
  // Time can only cost, and never more than half.
  claim @verdict.score() / 2 <= result <= @verdict.score()
  claim (result == 100) == (@verdict.score() == 100 and @for_time == 100)

  @verdict.score() * (100 + @for_time) / 200
}

fn marks_for_time(off_ms: Int, pace: Pace) -> Percent {
  proved require off_ms >= 0
  claim result == marks_when_off(off_ms, pace.beat_ms)
  claim (result == 100) == (5 * off_ms <= pace.beat_ms)

  (fifth, half) = (pace.beat_ms / 5, pace.beat_ms / 2)
  if off_ms <= fifth { 100 } else { 100 * max(half - off_ms, 0) / (half - fifth) }
}

// How long after this note's beat each of the reply's notes started.
fn lateness(line: Line, pace: Pace, heard: Hearing, start: Int, index: Size) -> List<Int> {
  heard.starts.map(ms => start + ms - line.beats_before(index) * pace.beat_ms)
}

fn mark_note(line: Line, pace: Pace, heard: Hearing, start: Int, index: Size) -> Percent {
  proved require index < line.beats.size and heard.starts.size == heard.phrase.notes.size
  spec attempt = Attempt { line, beat_ms: pace.beat_ms, heard, start }
  claim attempt.earns(index, result)
  claim (result == 100) == attempt.has_in_time(index)

  tone = nearest_tone(line.call.syllables[index].pose.pitch)
  late = lateness(line, pace, heard, start, index)
  var nearest: Size? = none
  for at, note in heard.phrase.notes {
    invariant if nearest is some(best) { best < at and attempt.is_on_tone(index, best) }
    invariant every other in 0..at {
      if attempt.is_on_tone(index, other) {
        nearest is some(best) and late[best].abs() <= late[other].abs()
      }
    }

    if nearest_tone(note.pitch) != tone { continue }
    if nearest is some(best) and late[best].abs() <= late[at].abs() { continue }
    nearest = at
  }

  if nearest is some(best) { marks_for_time(late[best].abs(), pace) } else { 0 }
}

fn average(marks: [Percent]) -> Percent {
  proved require marks.size > 0
  claim result == marks.sum() / marks.size
  claim (result == 100) == every mark in marks { mark == 100 }

  marks.sum(mark => Int(mark)) / marks.size
}

// The breath began `start` ms after the line's first beat, which is negative if it came before.
pub fn grade(line: Line, pace: Pace, sung: Breath, start: Int) -> Grade {
  spec attempt = Attempt { line, beat_ms: pace.beat_ms, heard: hear_in_time(sung), start }
  claim result.verdict == judge_answer(line.call, sung)
  claim result.marks.size == line.beats.size
  claim every index in 0..line.beats.size { attempt.earns(index, result.marks[index]) }
  claim result.for_time == result.marks.sum() / line.beats.size
  claim result.score() == judge_answer(line.call, sung).score() * (100 + result.for_time) / 200

  // Time can only cost, and it costs nothing if every note is within a fifth of a beat.
  claim result.score() <= judge_answer(line.call, sung).score()
  claim if attempt.is_in_time() { result.score() == judge_answer(line.call, sung).score() }

  // Nothing else scores 100.
  claim if result.score() == 100 { attempt.is_in_time() }

  verdict = judge_answer(line.call, sung)
  heard = hear_in_time(sung)
  marks = List.filled_by(line.beats.size, index => mark_note(line, pace, heard, start, index))
  slips = List.filled_by(line.beats.size, index => {
    if marks[index] == 100 { return none }
    slip(line, verdict, index, lateness(line, pace, heard, start, index))
  })

  for_time = average(marks)
  prove (for_time == 100) == attempt.is_in_time()
  Grade { verdict, marks, slips, for_time }
}

// Which side of the beat the note that's paired with this one fell on, if it's on the right tone.
fn slip(line: Line, verdict: Verdict, index: Size, lateness_ms: [Int]) -> Slip? {
  at = try paired_on_tone(verdict, index, line.call.phrase().notes[index])
  if lateness_ms[at] < 0 { :early } else { :late }
}

pub fn grade_silence(line: Line) -> Grade {
  claim result.score() == 0

  Grade {
    verdict: judge(line.call.phrase(), Phrase()),
    marks: List.filled(line.beats.size, 0),
    slips: List.filled(line.beats.size, none),
    for_time: 0,
  }
}
