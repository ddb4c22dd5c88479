// Connects the synthesizer to the browser's sound.
import browser
import sound
import ./conductor { Booking }
import ./fair
import ./judge
import ./places
import ./studio
import ./synth { Cue, Synth }
import ./valley

var audio: AudioContext? = none

// A browser that refused to play may agree at the next press, but a synthesizer only gets one try.
var was_refused = false
var has_no_synth = false
pub live is_unavailable = @was_refused or @has_no_synth

// A mouse or a key wakes the sound as its breath begins, but a finger's first breath is silent.
var has_touch_screen = Window.matches_media("(any-pointer: coarse)")
var was_allowed = false
pub live needs_tap = @has_touch_screen and not @was_allowed

// The recital changes at every frame, and this keeps the booking from being made afresh each time.
live first_beat = studio.recital?.first_beat

live booking: Booking? = if studio.is_in_song and @first_beat is some(first_beat) {
  Booking { steps: fair.song.steps(), pace: fair.pace, first_beat }
} else {
  none
}

// During a song, the synthesizer's clock is set ten times a second.
live tick = studio.performance.map(performance => performance.ms / 100)

// In a song, the synthesizer sings the teacher's lines by itself, from the booking.
live is_teacher_booked = studio.is_in_song and not studio.is_singing

live cue = Cue {
  singer: if @is_teacher_booked { none } else { studio.sounding?.singer },
  stars: judge.stars(places.display.score else 0),
  is_in_valley: places.is_in_valley,
  has_band: valley.has_band,
}

// A browser allows sound only after a press, so every press calls this. A finger's press counts
// once it's lifted.
pub fn wake() {
  if @audio is none and window.supports("AudioContext") {
    @audio = AudioContext() catch _ { none }
  }

  if @audio is some(context) {
    if context.state == :running { note_playing() } else { resume(context) }
  } else {
    @was_refused = true
  }
}

fn note_playing() {
  @was_refused = false
  @was_allowed = true
}

// This goes on waiting for as long as the browser holds the sound back.
action resume(context: AudioContext) {
  restart if running

  await context.resume() catch _ {
    @was_refused = true
    return
  }

  note_playing()
}

// When the sound that's made next will leave the speaker, on the page's clock.
fn next_heard(context: AudioContext) -> F64? {
  leaving = context.get_output_timestamp()
  (try leaving.performance_time) + 1000.0 * (context.current_time - try leaving.context_time)
}

task play {
  run while @audio is not none

  context = @audio else return
  rate = F64(context.sample_rate)
  var (node, synth) = await sound.keep(context, () => Synth(rate), Synth.fill, channels: 2) else {
    @has_no_synth = true
    return
  }

  node.connect(context.destination)
  loop {
    booked = @booking
    await synth.run((edit it) => it.book(booked))
    while @booking == booked {
      (sent, sent_at) = (@cue, @tick)
      clock = if booked is none { none } else { next_heard(context) }
      await synth.run((edit it) => {
        if clock is some(ms) { it.set_clock(ms) }
        it.follow(sent)
      })

      await until @cue != sent or @tick != sent_at or @booking != booked
    }
  }
}
