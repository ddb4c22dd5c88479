import ./helpers { first_line }
import ./scale { Pitch, Tone }

fn at_walk() -> Performance { Performance(:cowbells, :walk) }

fn press_at(edit performance: Performance, ms: Int) -> Bool {
  performance.advance(ms)
  performance.press(Pose { pitch: 300 }, 0)
}

fn release_at(edit performance: Performance, ms: Int) {
  performance.advance(ms)
  performance.release()
}

fn trace_first_line(edit performance: Performance) {
  for (pitch, ms) in first_line(from: 9000) {
    performance.advance(ms)
    performance.steer(Pose { pitch }, 0)
  }
}

fn scores(performance: Performance) -> List<Int> {
  performance.grades().map(grade => Int(grade.score()))
}

test "a tap doesn't use up the turn, and a press after the reply is refused" {
  var performance = at_walk()
  expect press_at(edit performance, 8000)
  release_at(edit performance, 8100)
  expect press_at(edit performance, 9000)
  trace_first_line(edit performance)
  release_at(edit performance, 14_400)
  expect not press_at(edit performance, 15_000)
  release_at(edit performance, 16_000)
  expect scores(performance) == [100, 0, 0, 0]
}

test "a breath that's let go before the first beat is a try, and one that's let go on it isn't" {
  var performance = at_walk()
  expect press_at(edit performance, 8600)
  (let_go, is_try) = each((8999, true), (9000, false))
  release_at(edit performance, let_go)
  expect press_at(edit performance, 9000) == is_try
}

test "a tap on the first beat doesn't use up the turn either" {
  var performance = at_walk()
  expect press_at(edit performance, 8950)
  release_at(edit performance, 9050)
  expect press_at(edit performance, 9100)
}

test "a note that's held into the reply from before the first beat is an extra one" {
  var performance = at_walk()
  performance.advance(8000)
  expect performance.press(Pose { pitch: 500 }, 0)
  trace_first_line(edit performance)
  release_at(edit performance, 14_400)
  grade = performance.grades()[0]
  expect [grade.verdict.for_notes, grade.verdict.for_breaks, grade.for_time, grade.score()]
    == [94, 100, 100, 97]
}

test "a press before the turn counts for nothing, however long it's held" {
  var performance = at_walk()
  expect not press_at(edit performance, each(-100, 5000, 7199))
  trace_first_line(edit performance)
  release_at(edit performance, 14_400)
  expect scores(performance) == [0, 0, 0, 0]
}

test "a reply ends with its turn, even if the clock leaps into another turn or past the end" {
  var performance = at_walk()
  expect press_at(edit performance, 9000)
  trace_first_line(edit performance)
  performance.advance(each(16_200, 18_000, 23_000, 99_000))
  expect performance.singing is none and performance.replies[0]?.end() == 16_200
  expect scores(performance) == [100, 0, 0, 0]
}

test "a breath that the turn cuts short of a note isn't a reply" {
  var performance = at_walk()
  expect press_at(edit performance, 16_001)
  performance.advance(17_000)
  expect performance.replies[0] is none
}

test "the count and the marker follow the clock" {
  var performance = at_walk()
  var seen = List<(Int?, Across?)>()
  for ms in [0, 1800, 3000, 7199, 7200, 7799, 7800, 8400, 8999, 9000, 12_600, 14_400, 16_200] {
    performance.advance(ms)
    seen.push((performance.count(), performance.marker()))
  }

  expect seen.map(it => it.0 else 0) == [0, 0, 0, 0, 3, 3, 2, 1, 1, 0, 0, 0, 0]
  expect seen.map(it => it.1 else -1) == [-1, 80, 280, 979, -1, -1, -1, -1, 80, 80, 680, -1, 80]
}

type Wait = Int where -200 <= it <= 6000
type Step = press | release | leap(Tone) | wait(Wait)

test "whatever the player does, a reply lies within its turn and never changes" (
  pace: Pace,
  steps: List<Step>,
) {
  var performance = Performance(:cowbells, pace)
  performance.advance(pace.turn_start(0) - 300)
  for step in steps {
    before = copy performance.replies
    match step {
      :press => _ = performance.press(Pose { pitch: 300 }, 0)
      :release => performance.release()
      :leap(tone) => performance.steer(Pose { pitch: tone.pitch() }, 0)
      :wait(ms) => performance.advance(performance.ms + ms)
    }

    expect performance.singing is none or performance.call_ms() is none
    for line, found in performance.replies {
      reply = found else continue
      expect before[line] is none or before[line] == reply
      expect (12 + 24 * line) * pace.beat_ms <= reply.start
      expect reply.end() <= (27 + 24 * line) * pace.beat_ms
    }
  }
}
