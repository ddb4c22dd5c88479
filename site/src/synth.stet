// Mixes all of the page's sound. It runs on the browser's audio thread.
import ./echo { Echo }
import ./throat { Throat }
import ./voice { Singer }

// What should be heard right now.
pub data Cue { singer: Singer? = none }

pub type Synth { throat: Throat, left: Echo, right: Echo, dry: List<F64> = [] }

pub fn Synth.new(rate: F64) -> Synth {
  Synth { throat: Throat(rate), left: Echo(rate, 0.45), right: Echo(rate, 0.675) }
}

pub fn Synth.follow(edit self, cue: Cue) { @throat.follow(cue.singer) }

// The block's samples alternate between left and right.
pub fn Synth.fill(edit self, edit block: [F32]) {
  if @dry.size != block.size / 2 { @dry = List.filled(block.size / 2, 0.0) }
  @throat.fill(edit @dry)
  for i, sample in @dry {
    // The tanh rounds off any peak that would clip.
    block[2 * i] = F32(@left.around(sample, 0.1).tanh())
    block[2 * i + 1] = F32(@right.around(sample, 0.07).tanh())
  }
}
