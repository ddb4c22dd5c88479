// Who is singing, and what. Only one voice sounds at a time.
import ./breath { Across, Breath, Frame, Millis }
import ./pace { Pace }
import ./performance { Performance, lead_in_ms }
import ./phrase { hear }
import ./scale { Pitch }
import ./songs { Song }
import ./voice { Effort, Pose, Singer, Vowel }

// How long each note lasts when a practiced yodeler sings it.
const brisk_note_ms = 280

// A song's clock is never this far behind between two ordinary frames.
const stall_ms = 40.0

// What's keeping the breath going. Only that can end it, so a second finger does no harm.
pub type Holder = pointer(id: Int) | space_bar

pub type Performer = player | teacher

data Playback { breath: Breath, by: Performer, speed: F64, elapsed_ms: Int = 0 }

// How far into the breath it has got.
fn Playback.ms(self) -> Millis { (F64(@elapsed_ms) * @speed).to_int_clamped(0, @breath.ms()) }

pub var pose = Pose { pitch: 300 }
pub var across: Across = 75

// The breath that the player is singing, or else their last one. A song keeps its own.
pub var sung: Breath? = none
var holder: Holder? = none

var playback: Playback? = none

// The song that's running, or has run to its end, and when its first beat came on the page's clock.
pub var recital: Performance? = none
pub var first_beat = 0.0

pub live is_in_song = @recital?.is_over() == false

// A song that's over stays on the stage until the player sings again.
pub live staged_song: Performance? = if @sung is none { @recital } else { none }

live round = @recital.map(it => (it.song, it.pace, it.line_index()))
live teachers_line = @round.map(((song, pace, index)) => song.line(index).sung(pace))

pub live is_singing = @holder is not none

pub live performer: Performer? = if @is_singing {
  :player
} else if @recital?.call_ms() is not none {
  :teacher
} else {
  @playback?.by
}

// The breath to draw, as far as it has got.
pub live on_stage: Breath? = if @playback is some(playback) {
  playback.breath.until(playback.ms())
} else if @staged_song is some(song) {
  if song.call_ms() is some(ms) { @teachers_line?.until(ms) } else { song.reply()?.breath }
} else {
  @sung
}

// What the speaker plays, and the face on the stage shows.
pub live sounding: Frame? = if @performer is none { none } else { @on_stage?.latest() }

// The voice that's sounding. When none is, it's the one that the player would start with.
pub live singer = @sounding?.singer else Singer(@pose)
pub live singer_across = @sounding?.across else @across

fn steer() {
  if @is_singing and edit @sung is some(sung) { sung.steer(@pose, @across) }
  if edit @recital is some(song) { song.steer(@pose, @across) }
}

pub fn move_to(pitch: Pitch, to: Across) {
  @pose.pitch = pitch
  @across = to
  steer()
}

pub fn choose_vowel(vowel: Vowel) {
  @pose.vowel = vowel
  steer()
}

pub fn choose_effort(effort: Effort) {
  @pose.effort = effort
  steer()
}

// Takes the vowel and the effort of a pose, and leaves the pitch to the pointer.
pub fn shape_mouth(like: Pose) {
  @pose = Pose { ..like, pitch: @pose.pitch }
  steer()
}

pub fn is_held_by_another(pointer: Int) -> Bool { @holder is some(:pointer(id)) and id != pointer }

pub fn start_singing(by: Holder) {
  if @is_singing { return }
  if @is_in_song and edit @recital is some(song) {
    if song.press(@pose, @across) { @holder = by }
    return
  }

  @sung = Breath(@pose, @across)
  @holder = by
  @playback = none
}

pub fn let_go(by: Holder) {
  if @holder == by { hush() }
}

pub fn play(take breath: Breath, by: Performer, speed: F64 = 1.0) {
  @holder = none
  @playback = Playback { breath, by, speed }
}

// Speeds the last breath up to a yodeler's pace, unless it's there already.
pub fn play_back() {
  breath = @sung else return

  // A fast yodel's syllables are too short to be heard as notes, but its cracks still part them.
  heard = hear(breath)
  brisk_ms = brisk_note_ms * max(heard.notes.size, heard.breaks.size + 1)
  play(breath, :player, speed: (F64(breath.ms()) / F64(brisk_ms)).clamp(1.0, 4.0))
}

// A song goes on, since nothing interrupts the band or the teacher.
pub fn hush() {
  @holder = none
  @playback = none
  if edit @recital is some(song) { song.release() }
}

pub fn clear() {
  hush()
  @sung = none
  @recital = none
}

pub fn start_song(song: Song, pace: Pace, now: F64) {
  clear()
  @recital = Performance(song, pace)
  @first_beat = now + F64(lead_in_ms)
}

// Brings a song up to this time on the page's clock. It loses no time in a stall, since the band
// doesn't. Each frame calls this, and so does each press or move, with the time that it was made.
pub fn catch_up(now: F64) {
  if not @is_in_song { return }
  edit song = @recital else return
  turn_before = song.turn()
  song.advance((now - @first_beat).round().to_int_clamped(-lead_in_ms, song.pace.song_ms()))
  if song.turn() == turn_before { return }

  opening = song.turn().map(index => song.song.line(index).first_pose())
  @holder = none
  if opening is some(first) { shape_mouth(first) }
}

pub fn has_stalled_by(now: F64) -> Bool {
  @is_in_song and @recital is some(song) and now - @first_beat - F64(song.ms) > stall_ms
}

task follow_the_band {
  run while @is_in_song

  loop { catch_up(await Window.next_frame()) }
}

fn advance(ms: Int) {
  if edit @playback is some(playback) {
    playback.elapsed_ms += ms
    if playback.ms() == playback.breath.ms() { hush() }
  } else if @is_singing and edit @sung is some(sung) {
    sung.hold(ms)
    if sung.is_spent() { hush() }
  }
}

// A long gap between frames counts as a short one, so that a stall can't turn a glide into a note.
fn ms_between(earlier: F64, later: F64) -> Int {
  (later.round() - earlier.round()).to_int_clamped(0, 100)
}

task keep_time {
  run while @performer is not none and not @is_in_song

  var last_frame = await Window.next_frame()
  loop {
    now = await Window.next_frame()
    advance(ms_between(last_frame, now))
    last_frame = now
  }
}

// A key or a button that's let go in another window is never reported, and a hidden tab would be
// stuck on one note. A song is abandoned.
task stop_on_leaving {
  loop {
    await Window.wait_for(["blur", "visibilitychange"])
    if @is_in_song { clear() } else { hush() }
  }
}
