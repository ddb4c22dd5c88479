// The village fair: the song and the pace that are picked, and how the song went.
import ./line { Line }
import ./pace { Pace }
import ./school
import ./songs { Song }
import ./studio

pub var song = Song.cowbells
pub var pace = Pace.walk

live is_here = school.place == :fair

// The line that's on the stage.
pub live line: Line? = if @is_here { @song.line(0) } else { none }

task present_song {
  run while @is_here
  restart on @song

  studio.shape_mouth(@song.line(0).call.syllables[0].pose)
}

pub fn choose_song(chosen: Song) {
  if chosen != @song { studio.clear() }
  @song = chosen
}

pub fn choose_pace(chosen: Pace) {
  if chosen != @pace { studio.clear() }
  @pace = chosen
}
