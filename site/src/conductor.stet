// Keeps a song going on the audio thread, where a page that stalls can't hold up the band or the
// teacher. It goes by the time at which the sound will be heard.
import ./band { Band }
import ./chimes { Chimes }
import ./pace { Pace }
import ./scale { nearest_tone }
import ./songs { Song }
import ./voice { Singer }

// A beat that's been missed by more than this is left out, since it would mislead the player.
const latest_beat_ms = 40

// A song, and when its first beat comes on the page's clock.
pub data Booking { song: Song, pace: Pace, first_beat: F64 }

pub type Conductor { band: Band = Band(), last_beat: Int? = none }

pub fn Conductor.new() -> Conductor { Conductor {} }

// Plays any beat that has come by this time on the page's clock. It returns the teacher's voice.
pub fn Conductor.lead(edit self, booking: Booking, now: F64, edit chimes: Chimes) -> Singer? {
  pace = booking.pace
  ms = (now - booking.first_beat).floor().to_int_clamped(-1, pace.song_ms())
  if not 0 <= ms < pace.song_ms() { return none }

  // The chords suit the line, whoever has to sing it and whatever they do sing.
  (beat, index, is_call) = (ms / pace.beat_ms, pace.line_at(ms), pace.turn_at(ms) is none)
  start = if is_call { pace.call_start(index) } else { pace.reply_start(index) }
  due = booking.song.line(index).syllable_on(beat - start / pace.beat_ms)
  if @last_beat != beat and ms % pace.beat_ms <= latest_beat_ms {
    @last_beat = beat
    @band.strike(beat % 3, due.map(singer => nearest_tone(singer.pose.pitch)), edit chimes)
  }

  if is_call { due } else { none }
}
