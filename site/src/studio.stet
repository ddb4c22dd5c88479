// Who is singing, and what. Only one voice sounds at a time.
import ./breath { Breath, Frame, Millis }
import ./gesture { Gesture, Hand, Stance }
import ./pace { Pace }
import ./performance { Performance }
import ./phrase { hear }
import ./recital { Recital }
import ./recording { Input }
import ./songs { Song }
import ./voice { Pose, Singer }

// How long each note lasts when a practiced yodeler sings it.
const brisk_note_ms = 280

pub type Performer = player | teacher

data Playback { breath: Breath, by: Performer, speed: F64, elapsed_ms: Int = 0 }

// How far into the breath it has got.
fn Playback.ms(self) -> Millis { (F64(@elapsed_ms) * @speed).to_int_clamped(0, @breath.ms()) }

var stance = Stance {}

// The breath that the player is singing, or else their last one. A song keeps its own.
pub var sung: Breath? = none

var playback: Playback? = none

// The song that's running, or has run to its end. Its performance is borrowed and not copied, since
// it changes at every frame.
pub var recital: Recital? = none
pub live performance: read Performance? = @recital?.performance
pub live is_in_song = @performance?.is_over() == false

// A song that's over stays on the stage until the player sings again.
pub live staged_performance: read Performance? = if @sung is none { @performance } else { none }

live round = @performance.map(it => (it.song, it.pace, it.line_index()))
live teachers_line = @round.map(((song, pace, index)) => song.line(index).sung(pace))

pub live is_singing = @stance.holder is not none

pub live performer: Performer? = if @is_singing {
  :player
} else if @performance?.call_ms() is not none {
  :teacher
} else {
  @playback?.by
}

// The breath to draw, as far as it has got.
pub live on_stage: Breath? = if @playback is some(playback) {
  playback.breath.until(playback.ms())
} else if @staged_performance is some(performance) {
  if performance.call_ms() is some(ms) {
    @teachers_line?.until(ms)
  } else {
    performance.reply()?.breath
  }
} else {
  @sung
}

// What the speaker plays, and the face on the stage shows.
pub live sounding: Frame? = if @performer is none { none } else { @on_stage?.latest() }

// The voice that's sounding. When none is, it's the one that the player would start with.
pub live singer = @sounding?.singer else Singer(@stance.pose)
pub live singer_across = @sounding?.across else @stance.across

// The gesture was made `at` this time on the page's clock.
pub fn act(by: Hand, at: F64, gesture: Gesture) {
  if @recital?.input(by, at, gesture) is some(input) {
    record([input])
  } else {
    if @is_in_song { catch_up(at) }
    act_freely(by, gesture)
  }
}

pub fn record(inputs: [Input]) {
  if inputs.last() is some(last) { update_song(last.ms, inputs) }
}

fn act_freely(by: Hand, gesture: Gesture) {
  match gesture {
    :steer(change) => {
      @stance.steer(by, change)
      steer_breath()
    }
    :press => if not @is_singing {
      @sung = Breath(@stance.pose, @stance.across)
      @stance.holder = by
      @playback = none
    }
    :let_go | :hush => if @stance.ends_breath(by, gesture) { hush() }
  }
}

fn steer_breath() {
  if @is_singing and edit @sung is some(sung) { sung.steer(@stance.pose, @stance.across) }
}

pub fn shape_mouth(like: Pose) {
  @stance.shape_mouth(like)
  steer_breath()
}

pub fn play(take breath: Breath, by: Performer, speed: F64 = 1.0) {
  @stance.holder = none
  @playback = Playback { breath, by, speed }
}

// Speeds the last breath up to a yodeler's pace, unless it's there already.
pub fn play_back() {
  breath = @sung else return

  // A fast yodel's syllables are too short to be heard as notes, but its cracks still part them.
  heard = hear(breath)
  brisk_ms = brisk_note_ms * max(heard.notes.size, heard.breaks.size + 1)
  play(breath, :player, speed: (F64(breath.ms()) / F64(brisk_ms)).clamp(1.0, 4.0))
}

fn hush() {
  @stance.holder = none
  @playback = none
}

pub fn clear() {
  hush()
  @sung = none
  @recital = none
}

pub fn start_song(song: Song, pace: Pace, now: F64) {
  clear()
  @recital = Recital(song, pace, @stance, now)
}

pub fn was_in_song(time: F64) -> Bool { @recital?.was_running_at(time) == true }

fn catch_up(now: F64) {
  if @recital?.ms_at(now) is some(ms) { update_song(ms, []) }
}

// Once a song has ended, a gesture that's reported late mends its score but leaves the singer be.
fn update_song(ms: Int, inputs: [Input]) {
  // Reading this after the edit would copy the breath, which slows a song with many moves.
  was_running = @is_in_song
  if edit @recital is some(recital) {
    recital.record(inputs)
    stance_by_then = recital.catch_up(ms)
    if was_running { @stance = stance_by_then }
  }
}

task follow_the_band {
  run while @is_in_song

  loop { catch_up(await Window.next_frame()) }
}

fn advance(ms: Int) {
  if edit @playback is some(playback) {
    playback.elapsed_ms += ms
    if playback.ms() == playback.breath.ms() { hush() }
  } else if @is_singing and edit @sung is some(sung) {
    sung.hold(ms)
    if sung.is_spent() { hush() }
  }
}

// A long gap between frames counts as a short one, so that a stall can't turn a glide into a note.
fn ms_between(earlier: F64, later: F64) -> Int {
  (later.round() - earlier.round()).to_int_clamped(0, 100)
}

task keep_time {
  run while @performer is not none and not @is_in_song

  var last_frame = await Window.next_frame()
  loop {
    now = await Window.next_frame()
    advance(ms_between(last_frame, now))
    last_frame = now
  }
}

// A key or a button that's let go in another window is never reported, and a hidden tab would be
// stuck on one note. A song is abandoned.
task stop_on_leaving {
  loop {
    await Window.wait_for(["blur", "visibilitychange"])
    if @is_in_song { clear() } else { hush() }
  }
}
