// The record of one breath. It's what gets drawn, judged and played back, whoever sang it.
must not panic

import ./voice { Pose, Singer }

// A breath runs out after this long.
pub const longest_ms = 30_000

// How far across the stage the singer stands, in thousandths. It has no effect on the voice.
pub type Across = Int where 0 <= it <= 1000

pub type Millis = Int where 0 <= it <= longest_ms

// The singer stays like this from `start` until `end`.
pub data Frame { singer: Singer, across: Across, start: Millis, end: Millis }

pub type Breath { pub readonly frames: List<Frame> }
  claim @frames.size > 0 and @frames[0].singer == Singer(@frames[0].singer.pose)
  // Every frame follows from the one before it by the rule of the voice.
  claim every i in 1..@frames.size {
    @frames[i].singer == @frames[i - 1].singer.steered(@frames[i].singer.pose)
  }
  // Holding steady never causes a flip.
  claim every i in 1..@frames.size {
    if @frames[i].singer.pose == @frames[i - 1].singer.pose {
      @frames[i].singer.register == @frames[i - 1].singer.register
    }
  }
  // The frames neither overlap nor leave a gap, so there's exactly one register at each moment.
  claim @frames[0].start == 0 and every frame in @frames { frame.start <= frame.end }
  claim every i in 1..@frames.size { @frames[i].start == @frames[i - 1].end }
  // A new frame only begins when something has moved.
  claim every i in 1..@frames.size {
    @frames[i].singer.pose != @frames[i - 1].singer.pose
      or @frames[i].across != @frames[i - 1].across
  }

pub fn Breath.new(pose: Pose, across: Across) -> Breath {
  claim result.frames == [Frame { singer: Singer(pose), across, start: 0, end: 0 }]

  Breath { frames: [Frame { singer: Singer(pose), across, start: 0, end: 0 }] }
}

pub fn Breath.latest(self) -> Frame { @frames[@frames.size - 1] }

pub fn Breath.ms(self) -> Millis { @latest().end }

pub fn Breath.is_spent(self) -> Bool { @ms() == longest_ms }

pub fn Breath.steer(edit self, pose: Pose, across: Across) {
  claim @latest().singer == (old self).latest().singer.steered(pose)
  claim @ms() == (old self).ms()

  latest = @latest()
  if latest.singer.pose == pose and latest.across == across { return }
  singer = latest.singer.steered(pose)
  @frames.push(Frame { singer, across, start: latest.end, end: latest.end })
}

pub fn Breath.hold(edit self, ms: Millis) {
  claim @latest().singer == (old self).latest().singer
  claim @ms() == min((old self).ms() + ms, longest_ms)

  end = min(@ms() + ms, longest_ms)
  @frames[@frames.size - 1].end = end
}

// The frame at which the voice has just flipped, for each flip in turn.
pub spec fn flips_in(frames: [Frame]) -> [Frame] {
  last = frames.size - 1
  if last < 1 { return [] }
  earlier = flips_in(frames[..last])
  if frames[last].singer.register == frames[last - 1].singer.register { return earlier }
  earlier + [frames[last]]
}

pub fn Breath.flips(self) -> List<Frame> {
  claim result == flips_in(@frames)

  var flips = List<Frame>()
  for i in 1..@frames.size {
    if @frames[i].singer.register != @frames[i - 1].singer.register { flips.push(@frames[i]) }
  }

  flips
}

spec fn cut_off(frame: Frame, ms: Millis) -> Frame { Frame { ..frame, end: min(frame.end, ms) } }

spec fn begun_by(frames: [Frame], ms: Millis) -> [Frame] {
  frames.filter(frame => frame.start <= ms).map(frame => cut_off(frame, ms))
}

// The breath as it was after `ms`, for playing it back.
pub fn Breath.until(self, ms: Millis) -> Breath {
  claim result.ms() == min(ms, @ms())

  // It has every frame that had begun by then, just as it was sung, but cut off at that moment.
  claim result.frames.size <= @frames.size
  claim every i in 0..@frames.size { (i < result.frames.size) == (@frames[i].start <= ms) }
  claim every i in 0..result.frames.size { result.frames[i] == cut_off(@frames[i], ms) }

  // So it has the cracks that had come by then, and in the end it's the very same breath.
  claim flips_in(result.frames) == begun_by(flips_in(@frames), ms)
  claim if ms >= @ms() { result == self }

  first = @frames[0]
  var part = Breath(first.singer.pose, first.across)
  for i, frame in @frames {
    invariant part.ms() == if i == 0 { 0 } else { min(ms, @frames[i - 1].end) }
    invariant part.frames.size <= max(i, 1)
    invariant every j in 0..i { (j < part.frames.size) == (@frames[j].start <= ms) }
    invariant every j in 0..min(i, part.frames.size) { part.frames[j] == cut_off(@frames[j], ms) }

    if frame.start > ms { continue }
    part.steer(frame.singer.pose, frame.across)
    part.hold(min(frame.end, ms) - frame.start)
  }

  proof cutting_keeps_flips(@frames, part.frames, ms)
  part
}

proof fn cutting_keeps_flips(whole: [Frame], start: [Frame], ms: Millis) {
  require start.size <= whole.size
  require every i in 0..whole.size { (i < start.size) == (whole[i].start <= ms) }
  require every i in 0..start.size { start[i] == cut_off(whole[i], ms) }
  claim flips_in(start) == begun_by(flips_in(whole), ms)

  last = whole.size - 1
  if last > 0 {
    cutting_keeps_flips(whole[..last], start[..min(start.size, last)], ms)
  }
}
