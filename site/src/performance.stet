// One go at a song: how far it has got, whose turn it is, and what was sung in each turn.
import ./breath { Across, Breath }
import ./line
import ./pace { LineIndex, Pace, beats_in_line, lines_in_song }
import ./phrase { hear }
import ./scorecard { Grades }
import ./songs { Song }
import ./timing { Grade }
import ./voice { Pose }

// The band's first beat comes this long after the start, so that the speaker isn't late for it.
pub const lead_in_ms = 250

// A breath, and when it began. Like every time here, that's from the band's first beat.
pub data Reply { start: Int, breath: Breath }

fn Reply.end(self) -> Int { @start + @breath.ms() }

fn Reply.holds_a_note(self) -> Bool { not hear(@breath).notes.is_empty() }

// When the player's bars begin: after the opening bar's 3 beats, the teacher's 9 and a rest of 3,
// and 24 beats later for each line. The claims have their own figures, so as to check pace.stet's.
spec fn players_first_beat(pace: Pace, line: Int) -> Int { (15 + 24 * line) * pace.beat_ms }

// `singing` is the breath that's under way, and `replies` has a place for each line.
pub type Performance {
  pub readonly song: Song,
  pub readonly pace: Pace,
  pub readonly ms: Int = -lead_in_ms,
  pub readonly singing: Reply? = none,
  pub readonly replies: List<Reply?>,
}
  claim @replies.size == lines_in_song and -lead_in_ms <= @ms <= @pace.song_ms()
  // Nothing that was sung outside a turn counts for its line.
  claim every line in 0..lines_in_song {
    if @replies[line] is some(reply) {
      @pace.turn_start(line) <= reply.start and reply.end() <= min(@pace.turn_end(line), @ms)
    }
  }
  // Nor does a try, which is any breath that ended before the player's first beat.
  claim every line in 0..lines_in_song {
    if @replies[line] is some(reply) { reply.end() >= players_first_beat(@pace, line) }
  }
  // The player only sings in a turn that has no reply yet, and in step with the song's clock.
  claim if @singing is some(reply) {
    @pace.turn_at(@ms) is some(line)
      and @replies[line] is none
      and @pace.turn_start(line) <= reply.start
      and reply.end() == @ms
  }

pub fn Performance.new(song: Song, pace: Pace) -> Performance {
  claim result.song == song and result.pace == pace and result.ms < 0
  claim result.singing is none and every reply in result.replies { reply is none }

  Performance { song, pace, replies: List.filled(lines_in_song, none) }
}

pub fn Performance.is_over(self) -> Bool { @ms == @pace.song_ms() }

pub fn Performance.turn(self) -> LineIndex? { @pace.turn_at(@ms) }

pub fn Performance.line_index(self) -> LineIndex { @pace.line_at(@ms) }

// A turn takes at most one reply, and only while it's that turn.
spec fn keeps_replies(before: Performance, after: Performance) -> Bool {
  every line in 0..lines_in_song {
    if before.replies[line] is not none or before.turn() != line {
      after.replies[line] == before.replies[line]
    }
  }
}

// Returns whether a breath began. A press that's refused is forgotten, however long it's held.
pub fn Performance.press(edit self, pose: Pose, across: Across) -> Bool {
  claim result == old (@singing is none and @turn() is some(line) and @replies[line] is none)
  claim if result {
    @singing == Reply { start: @ms, breath: Breath(pose, across) }
  }

  claim identical(
    self,
    if result { Performance { ..old self, singing: @singing } } else { old self },
  )

  line = @turn() else return false
  if @singing is not none or @replies[line] is not none { return false }
  @singing = Reply { start: @ms, breath: Breath(pose, across) }
  true
}

pub fn Performance.steer(edit self, pose: Pose, across: Across) {
  claim @replies == old @replies and @ms == old @ms and @singing?.start == old @singing?.start

  if edit @singing is some(reply) { reply.breath.steer(pose, across) }
}

pub fn Performance.release(edit self) {
  claim keeps_replies(old self, self) and @singing is none and @ms == old @ms

  // A breath that holds a note is the turn's reply, unless it's let go before the first beat. Any
  // other is forgotten, and leaves the song just as if it hadn't been sung.
  claim if old @singing is some(reply)
      and reply.holds_a_note()
      and @turn() is some(line)
      and @ms >= players_first_beat(@pace, line) {
    @replies[line] == reply
  } else {
    identical(self, Performance { ..old self, singing: none })
  }

  line = @line_index()
  is_try = @ms < @pace.reply_start(line)
  if @singing.take() is some(reply) and not is_try and reply.holds_a_note() {
    @replies[line] = reply
  }
}

// Moves the clock on to this time, however far off that is. It never goes back, or past the end.
pub fn Performance.advance(edit self, to_ms: Int) {
  claim keeps_replies(old self, self) and @ms == min(max(to_ms, old @ms), @pace.song_ms())

  // A breath goes on for as long as its turn does, and is then the reply if it holds a note.
  claim (@singing is none) == (old @singing is none or @turn() != old @turn())
  claim if old @singing is some(before) and old @turn() is some(line) and @turn() != line {
    if before.holds_a_note() or @replies[line] is not none {
      @replies[line]?.start == before.start and @replies[line]?.end() == @pace.turn_end(line)
    }
  }

  line = @line_index()
  (ms, turn_end) = (to_ms.clamp(@ms, @pace.song_ms()), @pace.turn_end(line))
  var singing = @singing.take()
  if edit singing is some(reply) { reply.breath.hold(min(ms, turn_end) - @ms) }
  @ms = ms
  if ms < turn_end {
    @singing = singing
  } else if singing is some(reply) and reply.holds_a_note() {
    @replies[line] = reply
  }
}

// What the player is singing for this line, or else their reply to it.
pub fn Performance.reply(self) -> Reply? { @singing else @replies[@line_index()] }

// How far the teacher is into her line, while she sings it.
pub fn Performance.call_ms(self) -> Int? {
  line = @line_index()
  if @pace.call_start(line) <= @ms < @pace.turn_start(line) {
    @ms - @pace.call_start(line)
  } else {
    none
  }
}

// The number that's counted, in the rest before the player's bars.
pub fn Performance.count(self) -> Int? {
  ms_to_go = @pace.reply_start(try @turn()) - @ms
  if ms_to_go > 0 { ms_to_go.ceil_div(@pace.beat_ms) } else { none }
}

// The marker comes in from the stage's edge just before each singer's bars, and crosses them.
pub fn Performance.marker(self) -> Across? {
  index = @line_index()
  ms = @ms - if @turn() is none { @pace.call_start(index) } else { @pace.reply_start(index) }
  if ms >= beats_in_line * @pace.beat_ms { none } else { Across.of(line.across_at(ms, @pace)) }
}

pub fn grade_reply(song: Song, pace: Pace, index: LineIndex, reply: Reply?) -> Grade {
  claim if reply is none { result.score() == 0 }
  claim if reply is some(sung) {
    result == timing.grade(
      song.line(index),
      pace,
      sung.breath,
      sung.start - players_first_beat(pace, index),
    )
  }

  sung = reply else return timing.grade_silence(song.line(index))
  timing.grade(song.line(index), pace, sung.breath, sung.start - pace.reply_start(index))
}

pub fn Performance.grades(self) -> Grades {
  claim every line in 0..lines_in_song {
    result[line] == grade_reply(@song, @pace, line, @replies[line])
  }

  List.filled_by(lines_in_song, line => grade_reply(@song, @pace, line, @replies[line]))
}
