// A song as it runs by the page's clock, whose times are the F64s here.
import ./gesture { Gesture, Hand, Stance }
import ./pace { Pace }
import ./performance { Performance, lead_in_ms }
import ./recording { Input, Recording, Scene }
import ./songs { Song }

// A song's clock never leaps this far between two ordinary frames.
const stall_ms = 40

// The `performance` is worked out from the `recording`, as far as it has been shown. `thawed_ms` is
// how far into the song its last stall ended.
pub type Recital {
  pub readonly first_beat: F64,
  pub readonly performance: Performance,
  recording: Recording,
  thawed_ms: Int = 0,
}

pub fn Recital.new(song: Song, pace: Pace, stance: Stance, now: F64) -> Recital {
  Recital {
    first_beat: now + F64(lead_in_ms),
    performance: Performance(song, pace),
    recording: Recording(song, pace, stance),
  }
}

// How far into the song this time is. A song loses no time in a stall, since the band doesn't.
pub fn Recital.ms_at(self, time: F64) -> Int {
  (time - @first_beat).round().to_int_clamped(-lead_in_ms, Int.max_value())
}

// A gesture is part of the song if it was made before the end, even if the song is over by now.
pub fn Recital.was_running_at(self, time: F64) -> Bool {
  @ms_at(time) < @performance.pace.song_ms()
}

pub fn Recital.input(self, by: Hand, at: F64, gesture: Gesture) -> Input? {
  if @was_running_at(at) { Input { ms: @ms_at(at), by, gesture } } else { none }
}

pub fn Recital.record(edit self, inputs: [Input]) {
  for input in inputs { @recording.add(input) }
}

// Shows the song as it stands this far in, or later if it had got further. It returns where that
// leaves the singer.
pub fn Recital.catch_up(edit self, ms: Int) -> Stance {
  shown_ms = @performance.ms
  Scene { performance, stance } = @recording.scene_at(max(ms, shown_ms))
  if performance.ms - shown_ms > stall_ms { @thawed_ms = performance.ms }
  @performance = performance
  stance
}

pub fn Recital.ms_since_stall(self) -> Int { @performance.ms - @thawed_ms }
