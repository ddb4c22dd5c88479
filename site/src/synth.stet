// Mixes all of the page's sound. It runs on the browser's audio thread, where a panic would leave
// the page silent with no word of why.
must not panic

import ./band { Band, beat_seconds }
import ./chimes { Chimes }
import ./conductor { Booking, Conductor }
import ./echo { Echo }
import ./judge { StarCount }
import ./scale { nearest_tone }
import ./throat { Throat }
import ./voice { Singer }

// One cowbell rings for each star, in a rising chord.
const bell_hertz = [523.25, 659.25, 784.0]
const seconds_between_bells = 0.16

// The page's reading of the sound's clock wavers by less than this.
const clock_leeway_ms = 12.0

// What should be heard right now. In a song, the teacher's voice isn't `singer`, but follows from
// the song's booking.
pub data Cue {
  singer: Singer? = none,
  stars: StarCount = 0,
  is_in_valley: Bool = false,
  has_band: Bool = false,
}

pub type Synth {
  rate: F64,
  cue: Cue = Cue {},
  throat: Throat,
  chimes: Chimes,
  band: Band = Band(),
  conductor: Conductor? = none,
  teacher: Singer? = none,
  // When the next block will be heard, on the page's clock.
  clock_ms: F64 = 0.0,
  left: Echo,
  right: Echo,
  voice_samples: List<F64> = [],
  chime_samples: List<F64> = [],
}
  claim @chime_samples.size == @voice_samples.size

pub fn Synth.new(rate: F64) -> Synth {
  Synth {
    rate,
    throat: Throat(rate),
    chimes: Chimes(rate),
    left: Echo(rate, beat_seconds),
    right: Echo(rate, 1.5 * beat_seconds),
  }
}

pub fn Synth.follow(edit self, cue: Cue) {
  @throat.follow(@teacher else cue.singer)
  if not cue.has_band { @band = Band() }
  for star in @cue.stars..max(cue.stars, @cue.stars) {
    @chimes.ring(bell_hertz[star], seconds_between_bells * F64(star))
  }

  @cue = cue
}

// None sends the band home.
pub fn Synth.book(edit self, booking: Booking?) {
  @conductor = booking.map(it => Conductor(it))
  @teacher = none
  @throat.follow(@cue.singer)
}

// The sound's clock drifts from the page's, and stands still if the browser holds the sound back.
pub fn Synth.set_clock(edit self, ms: F64) {
  if (ms - @clock_ms).abs() > clock_leeway_ms { @clock_ms = ms }
}

// The block's samples alternate between left and right.
pub fn Synth.fill(edit self, edit block: [F32]) {
  count = block.size / 2
  if @voice_samples.size != count {
    @voice_samples = List.filled(count, 0.0)
    @chime_samples = List.filled(count, 0.0)
  }

  if @cue.has_band {
    sung = @cue.singer.map(singer => nearest_tone(singer.pose.pitch))
    @band.play(F64(count) / @rate, sung, edit @chimes)
  }

  if edit @conductor is some(conductor) {
    @teacher = conductor.lead(@clock_ms, edit @chimes)
    @throat.follow(@teacher else @cue.singer)
  }

  @clock_ms += 1000.0 * F64(count) / @rate
  @throat.fill(edit @voice_samples)
  @chime_samples.fill(0.0)
  @chimes.mix_into(edit @chime_samples)

  // A lesson has only a faint echo, which won't blur the call.
  far_level = if @cue.is_in_valley { 0.34 } else { 0.08 }
  for i, sample in @voice_samples {
    // The tanh rounds off any peak that would clip.
    block[2 * i] = F32((@left.around(sample, far_level) + @chime_samples[i]).tanh())
    block[2 * i + 1] = F32((@right.around(sample, 0.7 * far_level) + @chime_samples[i]).tanh())
  }
}
