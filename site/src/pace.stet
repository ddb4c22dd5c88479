// How fast a song goes, and when each part of it comes. Times are from the band's first beat.
must not panic

pub table Pace | title: Str | beat_ms: Int {
  stroll       | "Stroll"   | 900
  walk         | "Walk"     | 600
  dance        | "Dance"    | 450
}

pub const beats_in_bar = 3
pub const beats_in_line = 9
pub const lines_in_song = 4

pub type LineIndex = Int where 0 <= it < lines_in_song
