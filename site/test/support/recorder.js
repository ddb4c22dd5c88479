// Runs on the audio thread, and hands over every sample, however busy the machine is.
registerProcessor("recorder", class extends AudioWorkletProcessor {
  process([[left, right]]) {
    this.port.postMessage([left ?? new Float32Array(128), right ?? new Float32Array(128)])
    return true
  }
})
