import ./helpers { first_line }
import ./scale { Pitch, Tone }

fn at_walk() -> Performance { Performance(:cowbells, :walk) }

fn press_at(edit song: Performance, ms: Int) -> Bool {
  song.advance(ms)
  song.press(Pose { pitch: 300 }, 0)
}

fn release_at(edit song: Performance, ms: Int) {
  song.advance(ms)
  song.release()
}

fn trace_first_line(edit song: Performance) {
  for (pitch, ms) in first_line(from: 9000) {
    song.advance(ms)
    song.steer(Pose { pitch }, 0)
  }
}

fn scores(song: Performance) -> List<Int> { song.grades().map(grade => Int(grade.score())) }

test "a tap doesn't use up the turn, and a press after the reply is refused" {
  var song = at_walk()
  expect press_at(edit song, 8000)
  release_at(edit song, 8100)
  expect press_at(edit song, 9000)
  trace_first_line(edit song)
  release_at(edit song, 14_400)
  expect not press_at(edit song, 15_000)
  release_at(edit song, 16_000)
  expect scores(song) == [100, 0, 0, 0]
}

test "a breath that's let go before the first beat is a try, and one that's let go on it isn't" {
  var song = at_walk()
  expect press_at(edit song, 8600)
  (let_go, is_try) = each((8999, true), (9000, false))
  release_at(edit song, let_go)
  expect press_at(edit song, 9000) == is_try
}

test "a tap on the first beat doesn't use up the turn either" {
  var song = at_walk()
  expect press_at(edit song, 8950)
  release_at(edit song, 9050)
  expect press_at(edit song, 9100)
}

test "a note that's held into the reply from before the first beat is an extra one" {
  var song = at_walk()
  song.advance(8000)
  expect song.press(Pose { pitch: 500 }, 0)
  trace_first_line(edit song)
  release_at(edit song, 14_400)
  grade = song.grades()[0]
  expect [grade.verdict.for_notes, grade.verdict.for_breaks, grade.for_time, grade.score()]
    == [94, 100, 100, 97]
}

test "a press before the turn counts for nothing, however long it's held" {
  var song = at_walk()
  expect not press_at(edit song, each(-100, 5000, 7199))
  trace_first_line(edit song)
  release_at(edit song, 14_400)
  expect scores(song) == [0, 0, 0, 0]
}

test "a reply ends with its turn, even if the clock leaps into another turn or past the end" {
  var song = at_walk()
  expect press_at(edit song, 9000)
  trace_first_line(edit song)
  song.advance(each(16_200, 18_000, 23_000, 99_000))
  expect song.singing is none and song.replies[0]?.end() == 16_200
  expect scores(song) == [100, 0, 0, 0]
}

test "a breath that the turn cuts short of a note isn't a reply" {
  var song = at_walk()
  expect press_at(edit song, 16_001)
  song.advance(17_000)
  expect song.replies[0] is none
}

test "the count and the marker follow the clock" {
  var song = at_walk()
  var seen = List<(Int?, Across?)>()
  for ms in [0, 1800, 3000, 7199, 7200, 7799, 7800, 8400, 8999, 9000, 12_600, 14_400, 16_200] {
    song.advance(ms)
    seen.push((song.count(), song.marker()))
  }

  expect seen.map(it => it.0 else 0) == [0, 0, 0, 0, 3, 3, 2, 1, 1, 0, 0, 0, 0]
  expect seen.map(it => it.1 else -1) == [-1, 80, 280, 979, -1, -1, -1, -1, 80, 80, 680, -1, 80]
}

type Wait = Int where -200 <= it <= 6000
type Step = press | release | leap(Tone) | wait(Wait)

test "whatever the player does, a reply lies within its turn and never changes" (
  pace: Pace,
  steps: List<Step>,
) {
  var song = Performance(:cowbells, pace)
  song.advance(pace.turn_start(0) - 300)
  for step in steps {
    before = copy song.replies
    match step {
      :press => _ = song.press(Pose { pitch: 300 }, 0)
      :release => song.release()
      :leap(tone) => song.steer(Pose { pitch: tone.pitch() }, 0)
      :wait(ms) => song.advance(song.ms + ms)
    }

    expect song.singing is none or song.call_ms() is none
    for line, found in song.replies {
      reply = found else continue
      expect before[line] is none or before[line] == reply
      expect (12 + 24 * line) * pace.beat_ms <= reply.start
      expect reply.end() <= (27 + 24 * line) * pace.beat_ms
    }
  }
}
