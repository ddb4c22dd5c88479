// Runs on the audio thread, and hands over every sample, however busy the machine is. They go in
// stretches of about a twentieth of a second, with the left ear's first and then the right's.
// Each comes with the time on the sound's clock at which it ends.
const stretchSize = 2048

registerProcessor("recorder", class extends AudioWorkletProcessor {
  samples = new Float32Array(2 * stretchSize)
  filled = 0

  process([ears]) {
    ears.forEach((block, ear) => this.samples.set(block, ear * stretchSize + this.filled))
    this.filled = (this.filled + 128) % stretchSize
    if (this.filled == 0) {
      this.port.postMessage({ samples: this.samples, end: currentTime + 128 / sampleRate })
      this.samples.fill(0)
    }

    return true
  }
})
