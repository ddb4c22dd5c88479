// Keeps a song going on the audio thread, where a page that stalls can't hold up the band or the
// teacher. It goes by the time at which the sound will be heard.
import ./band { Band }
import ./chimes { Chimes }
import ./pace { Pace, beats_in_bar }
import ./scale { Tone }
import ./voice { Singer }

// A beat that's been missed by more than this is left out, since it would mislead the player.
const latest_beat_ms = 40

// One beat of a song: the tone that's due from either singer, and the teacher's voice if it's her.
pub data Step { tone: Tone? = none, teacher: Singer? = none }

// A song, and when its first beat comes on the page's clock.
pub data Booking { steps: List<Step>, pace: Pace, first_beat: F64 }

pub type Conductor { booking: Booking, band: Band = Band(), last_beat: Int? = none }

pub fn Conductor.new(take booking: Booking) -> Conductor { Conductor { booking } }

// Plays any beat that has come by this time on the page's clock. It returns the teacher's voice.
pub fn Conductor.lead(edit self, now: F64, edit chimes: Chimes) -> Singer? {
  pace = @booking.pace
  ms = (now - @booking.first_beat).floor().to_int_clamped(-1, pace.song_ms())
  if ms < 0 { return none }

  beat = ms / pace.beat_ms
  step = try @booking.steps.get(beat)
  if @last_beat != beat and ms % pace.beat_ms <= latest_beat_ms {
    @last_beat = beat
    @band.strike(beat % beats_in_bar, step.tone, edit chimes)
  }

  step.teacher
}
