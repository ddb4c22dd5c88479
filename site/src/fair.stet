// The village fair: the song and the pace that are picked, and how the song went.
import browser
import ./judge { Percent }
import ./line { Line }
import ./pace { LineIndex, Pace }
import ./performance { grade_reply }
import ./school
import ./scorecard { Grades, song_score }
import ./songs { Song }
import ./studio
import ./timing { Grade }

pub var song = Song.cowbells
pub var pace = Pace.walk

live is_here = school.place == :fair

// The line that's on the stage.
pub live index: LineIndex = studio.staged_song?.line_index() else 0
pub live line: Line? = if @is_here { @song.line(@index) } else { none }

// As in a lesson, a reply is graded as it goes, and marked once it's over.
live reply = studio.staged_song?.reply()

pub live so_far: Grade? = if @reply is none {
  none
} else {
  grade_reply(@song, @pace, @index, @reply)
}

pub live marked: Grade? = if studio.is_singing { none } else { @so_far }

// These are only there once a song has run to its end.
pub live grades: Grades? = if studio.recital is some(sung) and sung.is_over() {
  sung.grades()
} else {
  none
}

pub live score = @grades.map(grades => song_score(grades))

task finish_song {
  run while @score is not none
  restart on @score

  if @score is some(earned) { save(@song, @pace, earned) }
}

// A best can't be taken back, so this waits for any singing that a stall has held up.
action save(sung: Song, at: Pace, earned: Percent) {
  restart if running

  if studio.has_just_stalled { await studio.wait_for_backlog() }
  school.record_song(sung, at, earned)
}

task present_song {
  run while @is_here
  restart on @song

  studio.shape_mouth(@song.line(0).first_pose())
}

pub fn choose_song(chosen: Song) {
  if chosen != @song { studio.clear() }
  @song = chosen
}

pub fn choose_pace(chosen: Pace) {
  if chosen != @pace { studio.clear() }
  @pace = chosen
}

pub fn start() {
  studio.start_song(@song, @pace, window.performance.now())

  // A phone may have been scrolled down to "Start", and there's no time to scroll back.
  Window.scroll_into_view("controls")
  Window.scroll_into_view("stage")
  Window.focus("stage")
}
