import ./helpers { Move, Pause, breath_from, breath_of }

test "holding steady on the very edge of the cliff never flips, however long it lasts" {
  var sung = breath_of([(300, 100), (850, 100)])
  while not sung.is_spent() {
    sung.steer(Pose { pitch: 850 }, sung.ms() % 1000)
    sung.hold(16)
  }

  expect sung.flips().is_empty() and sung.ms() == 30_000
}

test "the flips are where the register changes" {
  sung = breath_of([(300, 100), (700, 100), (900, 100), (700, 100), (500, 100)])
  expect sung.flips().map(frame => (frame.singer.pose.pitch, frame.start))
    == [(900, 200), (500, 400)]
}

test "part of a breath is the start of the same breath" {
  sung = breath_of([(300, 100), (900, 100), (700, 100)])
  expect sung.until(0) == breath_of([(300, 0)])
  expect sung.until(150) == breath_of([(300, 100), (900, 50)])
  expect sung.until(5000) == sung
}

test "at each moment, a playback has the voice that was sung then" (moves: List<(Move, Pause)>) {
  sung = breath_from(moves)
  for frame in sung.frames {
    if frame.start == frame.end { continue }
    for ms in [frame.start, frame.end - 1] {
      expect sung.until(ms).latest() == Frame { ..frame, end: ms }
    }
  }
}
