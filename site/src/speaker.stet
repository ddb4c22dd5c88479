// Connects the synthesizer to the browser's sound.
import browser
import sound
import ./judge
import ./school
import ./studio
import ./synth { Cue, Synth }

var audio: AudioContext? = none
pub var is_unavailable = false

live cue = Cue {
  singer: studio.sounding?.singer,
  stars: judge.stars(school.verdict?.score() else 0),
  is_in_valley: school.place == :valley,
  has_band: school.has_band,
}

// A browser allows sound only after a press, so every press calls this. A finger's press counts
// once it's lifted.
pub fn wake() {
  if not window.supports("AudioContext") {
    @is_unavailable = true
  } else if @audio is some(context) {
    if context.state != :running { resume(context) }
  } else {
    @audio = AudioContext()
  }
}

action resume(context: AudioContext) {
  restart if running

  await context.resume() catch _ { @is_unavailable = true }
}

task play {
  run while @audio is not none

  context = @audio else return
  rate = F64(context.sample_rate)
  var (node, synth) = await sound.keep(context, () => Synth(rate), Synth.fill, channels: 2) else {
    @is_unavailable = true
    return
  }

  node.connect(context.destination)
  loop {
    sent = @cue
    await synth.run((edit it) => it.follow(sent))
    await until @cue != sent
  }
}
