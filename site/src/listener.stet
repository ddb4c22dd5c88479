// What should be heard in a breath, said plainly and a frame at a time. None of this runs: it's
// what `phrase.hear` is proved to agree with. Each function takes the frames so far.
import ./breath { Frame, flips_in }
import ./scale { Tone, nearest_tone }
import ./voice { Register }

const fifth_of_a_second = 200

// A tone that's sung again after a flip is a new sound, even if the voice has flipped back.
pub spec data Sound { tone: Tone, register: Register, flips_before: Int }

pub spec fn tone_of(frame: Frame) -> Tone { nearest_tone(frame.singer.pose.pitch) }

pub spec fn is_in_tune(frames: [Frame]) -> Bool {
  every frame in frames { frame.singer.pose.pitch == tone_of(frame).pitch() }
}

// How long the voice has been on its latest tone, in one register.
pub spec fn ms_held(frames: [Frame]) -> Int {
  last = frames.size - 1
  if last < 0 { return 0 }
  is_same = last > 0
    and tone_of(frames[last]) == tone_of(frames[last - 1])
    and frames[last].singer.register == frames[last - 1].singer.register

  frames[last].end - frames[last].start + if is_same { ms_held(frames[..last]) } else { 0 }
}

// A sound becomes a note once it's been held for long enough, unless it's the latest note already.
pub spec fn notes_in(frames: [Frame]) -> [Sound] {
  last = frames.size - 1
  if last < 0 { return [] }
  earlier = notes_in(frames[..last])
  now = Sound {
    tone: tone_of(frames[last]),
    register: frames[last].singer.register,
    flips_before: flips_in(frames).size,
  }

  if ms_held(frames) < fifth_of_a_second or earlier.last() == now {
    earlier
  } else {
    earlier + [now]
  }
}

// When each note started. That's not when it became a note, but when the hold that made it one
// began.
pub spec fn starts_in(frames: [Frame]) -> [Int] {
  last = frames.size - 1
  if last < 0 { return [] }
  earlier = starts_in(frames[..last])
  if notes_in(frames).size == notes_in(frames[..last]).size { return earlier }
  earlier + [frames[last].end - ms_held(frames)]
}

// Each flip is a break: the register that it goes into, and how many notes had been heard by then.
pub spec fn breaks_in(frames: [Frame]) -> [(Register, Int)] {
  last = frames.size - 1
  if last < 1 { return [] }
  earlier = breaks_in(frames[..last])
  into = frames[last].singer.register
  if into == frames[last - 1].singer.register { return earlier }
  earlier + [(into, notes_in(frames[..last]).size)]
}
