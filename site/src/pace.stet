// How fast a song goes, and when each part of it comes. Times are from the band's first beat.
must not panic

pub table Pace | title: Str | beat_ms: Int {
  stroll       | "Stroll"   | 900
  walk         | "Walk"     | 600
  dance        | "Dance"    | 450
}

pub const beats_in_bar = 3
pub const beats_in_line = 9
pub const lines_in_song = 4

pub type LineIndex = Int where 0 <= it < lines_in_song

// After an opening bar, each line has the teacher's bars, a rest, the player's bars and a rest.
const beats_in_round = 2 * (beats_in_line + beats_in_bar)

pub fn Pace.call_start(self, line: LineIndex) -> Int {
  (beats_in_bar + line * beats_in_round) * @beat_ms
}

// The player's turn is their bars and both rests.
pub fn Pace.turn_start(self, line: LineIndex) -> Int {
  @call_start(line) + beats_in_line * @beat_ms
}

pub fn Pace.reply_start(self, line: LineIndex) -> Int {
  @turn_start(line) + beats_in_bar * @beat_ms
}

pub fn Pace.turn_end(self, line: LineIndex) -> Int { @call_start(line) + beats_in_round * @beat_ms }

pub fn Pace.song_ms(self) -> Int { @turn_end(lines_in_song - 1) }

// The opening bar goes with the first line, and whatever comes after the song with the last.
pub fn Pace.line_at(self, ms: Int) -> LineIndex {
  (max(ms / @beat_ms - beats_in_bar, 0) / beats_in_round).clamp(0, lines_in_song - 1)
}

// The line whose turn it is.
pub fn Pace.turn_at(self, ms: Int) -> LineIndex? {
  claim every line in 0..4 {
    (result == line) == ((12 + 24 * line) * @beat_ms <= ms < (27 + 24 * line) * @beat_ms)
  }

  line = @line_at(ms)
  if @turn_start(line) <= ms < @turn_end(line) { line } else { none }
}

test "at Walk, the teacher comes in at 1.8 s and the player at 9, and the song ends at 59.4" {
  pace = Pace.walk
  expect [pace.call_start(0), pace.turn_start(0), pace.reply_start(0), pace.turn_end(0)]
    == [1800, 7200, 9000, 16_200]
  expect pace.call_start(1) == 16_200 and pace.song_ms() == 59_400
}
