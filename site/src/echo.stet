// The sound of the mountains: a near wash of reflections, and a far echo on each side.

// A loop of sound, which gets duller each time that it goes round.
type Loop { samples: List<F64>, at: Size = 0, heard: F64 = 0.0 }
  claim @at < @samples.size

fn Loop.new(rate: F64, seconds: F64) -> Loop {
  Loop { samples: List.filled((rate * seconds).to_int_clamped(1, 1_000_000), 0.0) }
}

fn Loop.pass(edit self, sample: F64, feedback: F64) -> F64 {
  @heard += 0.35 * (@samples[@at] - @heard)
  @samples[@at] = sample + feedback * @heard
  @at = (@at + 1) % @samples.size
  @heard
}

// What one ear hears.
pub type Echo { near: List<Loop>, far: Loop }

pub fn Echo.new(rate: F64, far_seconds: F64) -> Echo {
  // The near loops' lengths have no common beat, and differ between the ears.
  near = [0.061, 0.079, 0.097, 0.113, 0.137].map(share => Loop(rate, share * far_seconds))
  Echo { near: near.list(), far: Loop(rate, far_seconds) }
}

// Returns the sample with its reflections added.
pub fn Echo.around(edit self, sample: F64, far_level: F64) -> F64 {
  var wash = 0.0
  for edit near in @near { wash += near.pass(sample, 0.7) }
  sample + 0.035 * wash + @far.pass(far_level * sample, 0.3)
}
