// Says what a short stretch of samples sounds like. It has to be far quicker than the sound, or on a
// busy machine the tests fall ever further behind it.
const tones = {
  G3: 196, A3: 220, B3: 247, C4: 262, D4: 294, E4: 330, F4: 349, G4: 392,
  A4: 440, B4: 494, C5: 523, D5: 587, E5: 659, F5: 698, G5: 784,
}

export const loudness = samples =>
  Math.sqrt(samples.reduce((sum, sample) => sum + sample * sample, 0) / samples.length)

// The loudness of the part that's at this frequency.
export function loudnessAt({ samples, rate }, hertz) {
  let sine = 0, cosine = 0
  samples.forEach((sample, i) => {
    sine += sample * Math.sin(2 * Math.PI * hertz * i / rate)
    cosine += sample * Math.cos(2 * Math.PI * hertz * i / rate)
  })

  return Math.SQRT2 * Math.hypot(sine, cosine) / samples.length
}

// The wave's period is the shortest delay at which it's very like itself.
function hertzOf({ samples, rate }) {
  const whole = loudness(samples)
  function unlikeness(lag) {
    let sum = 0
    for (let i = lag; i < samples.length; i++) sum += (samples[i] - samples[i - lag]) ** 2
    return Math.sqrt(sum / (samples.length - lag)) / whole
  }

  for (let lag = Math.floor(rate / 850); lag < rate / 180; lag++) {
    if (unlikeness(lag) < 0.25 && unlikeness(lag) < unlikeness(lag + 1)) return rate / lag
  }
}

// Gives "silence", "noise", or a note in the words of the page's readout. Head voice is nearly a
// pure tone, and on "oh" chest voice isn't.
export function describe(stretch) {
  const whole = loudness(stretch.samples)
  if (whole < 0.001) return "silence"

  // An echo is too faint to pass for the voice.
  if (whole < 0.06) return "noise"
  const hertz = hertzOf(stretch)
  const tone = Object.keys(tones).find(name => Math.abs(12 * Math.log2(hertz / tones[name])) < 0.5)
  if (!tone) return "noise"
  const purity = (loudnessAt(stretch, hertz) / whole) ** 2
  return `${tone} in ${purity > 0.75 ? "head" : "chest"}`
}

// The times at which the sound leaps in loudness, as it does on a beat. Each stretch has the time at
// which it ends, in milliseconds.
export function beatsIn(stretches) {
  const size = 256
  const levels = stretches.flatMap(({ samples, rate, end }) =>
    Array.from({ length: samples.length / size }, (_, i) => ({
      at: end - 1000 * (samples.length - i * size) / rate,
      level: loudness(samples.subarray(i * size, (i + 1) * size)),
    })))

  const beats = []
  levels.forEach(({ at, level }, i) => {
    const before = Math.max(...levels.slice(Math.max(i - 12, 0), Math.max(i - 2, 0)).map(it => it.level))
    if (level > 0.015 && level > 1.4 * before && !(at - beats.at(-1) < 200)) beats.push(at)
  })

  return beats
}
