// Runs in the tab before the page does. It records what reaches the speaker.
{
  const recorded = []
  const base64 = samples => btoa(String.fromCharCode.apply(null, new Uint8Array(samples.buffer)))
  const rig = window.rig = { context: null, take: () => recorded.splice(0).map(base64), ends: [] }

  // `ends` has the time on the page's real clock at which each stretch left the speaker.
  function record({ samples, end }) {
    const { contextTime, performanceTime } = rig.context.getOutputTimestamp()
    recorded.push(samples)
    rig.ends.push(performanceTime + 1000 * (end - contextTime))
  }

  if (window.AudioWorklet) {
    const speaker = Object.getOwnPropertyDescriptor(BaseAudioContext.prototype, "destination").get
    const addModule = AudioWorklet.prototype.addModule
    let wire
    Object.defineProperty(AudioContext.prototype, "destination", {
      get() {
        if (wire) return wire
        rig.context = this
        wire = new GainNode(this, { channelCount: 2, channelCountMode: "explicit" })
        addModule.call(this.audioWorklet, "/recorder.js").then(() => {
          const recorder = new AudioWorkletNode(this, "recorder")
          recorder.port.onmessage = ({ data }) => record(data)
          wire.connect(recorder).connect(speaker.call(this))
        })

        return wire
      },
    })
  }
}
