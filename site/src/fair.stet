// The village fair: the song and the pace that are picked, and how the song went.
import browser
import ./bests
import ./display { Display, Sheet }
import ./judge { Percent }
import ./pace { LineIndex, Pace }
import ./performance { grade_reply }
import ./scorecard { Grades, line_name, song_score }
import ./songs { Song }
import ./studio
import ./timing { Grade }

// After a stall, this is how long a browser is given to report what was done during it.
const backlog_ms = 200

pub var song = Song.cowbells
pub var pace = Pace.walk

// The line that's on the stage.
live index: LineIndex = studio.staged_performance?.line_index() else 0
live sheet = Sheet { call: @song.line(@index).call, spans: @song.line(@index).spans() }

// As in a lesson, a reply is graded as it goes, and marked once it's over.
live reply = studio.staged_performance?.reply()

live so_far: Grade? = if @reply is none { none } else { grade_reply(@song, @pace, @index, @reply) }

live marked: Grade? = if studio.is_singing { none } else { @so_far }

// These are only there once a song has run to its end.
pub live grades: Grades? = if studio.performance is some(performance) and performance.is_over() {
  performance.grades()
} else {
  none
}

live score = @grades.map(grades => song_score(grades))

pub fn display() -> Display {
  Display {
    heading: "With Resi and the band",
    speech: @speech,
    sheet: @sheet,
    so_far: @so_far?.verdict,
    marked: @marked?.verdict,
    slips: @marked?.slips else [],
    score: @score,
  }
}

live speech: Text = if @grades is some(grades) {
  scorecard.advise(@song, grades)
} else if studio.is_in_song {
  "{line_name(@index)}: {@prompt}"
} else {
  @song.teaching()
}

live prompt: Text = if @marked is some(grade) {
  "that scores {grade.score()}."
} else if studio.performance?.turn() is none {
  "listen, and watch the marker."
} else {
  "your turn! Come in after the count, and sing it in one breath."
}

task finish_song {
  run while @score is not none
  restart on @score

  if @score is some(earned) { save(@song, @pace, earned) }
}

// A best can't be taken back, so this waits for any singing that a stall has held up.
action save(sung: Song, at: Pace, earned: Percent) {
  restart if running

  if studio.recital?.ms_since_stall() is some(ms) and ms < backlog_ms {
    // It takes many short naps, so that another stall can only use up one of them.
    for _ in 0..backlog_ms by 10 { await sleep(10ms) }
  }

  bests.record_song(sung, at, earned)
}

pub fn present_song() { studio.shape_mouth(@song.line(0).first_pose()) }

pub fn choose_song(chosen: Song) {
  if chosen == @song { return }
  studio.clear()
  @song = chosen
  present_song()
}

pub fn choose_pace(chosen: Pace) {
  if chosen != @pace { studio.clear() }
  @pace = chosen
}

pub fn start() {
  studio.start_song(@song, @pace, window.performance.now())

  // A phone may have been scrolled down to "Start", and there's no time to scroll back.
  Window.scroll_into_view("controls")
  Window.scroll_into_view("stage")
  Window.focus("stage")
}
