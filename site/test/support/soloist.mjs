// Sings a song's line on a staged clock, while the page really freezes. The browser then merges and
// reorders the events as it would for a player. Times are from the first beat of the player's bars.
import { placeIn, placeOfPitch } from "./places.mjs"

export const [C4, E4, G4, C5] = [300, 500, 700, 1000]

// Each note is a pitch, the beat that it starts on, and a new vowel if it takes one.
const firstLines = {
  Cowbells: [[C4, 0], [E4, 2], [C5, 3], [E4, 5], [C4, 6]],
  Edelweiss: [[C4, 0], [E4, 1], [G4, 2], [E4, 3], [G4, 4, "ee"], [E4, 6, "oh"]],
}

const beatMs = { Walk: 600, Dance: 450 }
const keyOf = { ah: "a", oh: "s", ee: "g", soft: "1", easy: "2" }

export const notesOf = (song, pace = "Walk") =>
  firstLines[song].map(([pitch, beat, vowel]) => [pitch, beat * beatMs[pace], vowel])

// What the hands do to sing these notes in one breath, sliding along each. `hand` steers, and holds
// the breath too unless Space does. A finger taps the vowels' buttons, and a mouse has the keys.
export function breath(notes, { hand = "mouse", bySpace = false, stepMs = 50, end } = {}) {
  const [[first, start]] = notes
  end ??= notes.at(-1)[1] + 400
  const steps = [{ ms: start, hand, does: hand == "mouse" ? "move" : "down", pitch: first }]
  if (hand == "mouse") steps.push({ ms: start, hand: bySpace ? "space" : hand, does: "down" })
  for (const [i, [pitch, from, vowel]] of notes.entries()) {
    for (let ms = from; ms < (notes[i + 1]?.[1] ?? end); ms += stepMs) {
      if (ms > start) steps.push({ ms, hand, does: "move", pitch })
      if (ms == from && vowel) steps.push({ ms, hand: hand == "mouse" ? "key" : "tap", name: vowel })
    }
  }

  return [...steps, { ms: end, hand: bySpace ? "space" : hand, does: "up" }]
}

export const withMouse = {}
export const withFingers = { touchScreen: [844, 390] }

// Starts a song, and gives the player of one of its lines.
export async function startSong(tab, { song = "Cowbells", pace = "Walk", line = 0 } = {}) {
  for (const label of ["Village fair", song, pace, "Start"]) {
    await tab.run(label => [...document.querySelectorAll("button")]
      .find(button => button.textContent.startsWith(label)).click(), label)
    await tab.wait(0)
  }

  // A frozen page can't be measured, so that's done now.
  const boxes = { stage: await tab.boxOf("#stage"), "first lesson": await tab.boxOf("[role=tab]") }
  for (const name in keyOf) boxes[name] = await tab.boxOf(`.keys [aria-label=${name}]`)

  // The band comes in after 250 ms, and the player 15 beats later, and then every 24.
  const firstBeat = await tab.now() + 250 + (15 + 24 * line) * beatMs[pace]
  return new Soloist({ tab, boxes, line, firstBeat, beatMs: beatMs[pace] })
}

class Soloist {
  constructor(parts) { Object.assign(this, parts) }

  // Takes the steps, and plays on to the last beat of the turn. Each of `freezes` is the time at
  // which one begins, and the time at which it ends.
  async sing(steps, freezes = []) {
    const inOrder = steps.toSorted((a, b) => a.ms - b.ms)
    const takeUntil = ms => inOrder.splice(0, inOrder.filter(step => step.ms < ms).length)
    for (const [from, to] of freezes) {
      await this.#playUntil(from, takeUntil(from))
      await this.tab.freeze(this.firstBeat + to, () => takeUntil(to).map(step => this.#take(step)))
    }

    await this.#playUntil(11 * this.beatMs, takeUntil(11 * this.beatMs))
  }

  playToTheEnd() { return this.#playUntil(84 * this.beatMs) }

  // The line's marks as they're on the mountain now, and its figures once the song has ended.
  async results() {
    const marks = await this.tab.textsOf(".note, .sign")
    const slips = await this.tab.textsOf(".note:has(.slip)")
    await this.playToTheEnd()
    const figures = await this.tab.textsOf(`.results tbody tr:nth-child(${this.line + 1}) td`)
    return { marks, slips, figures: figures.slice(-4).map(Number) }
  }

  async #playUntil(ms, steps = []) {
    for (const step of steps) {
      await this.tab.leapTo(this.firstBeat + step.ms)
      await this.#take(step)
    }

    await this.tab.leapTo(this.firstBeat + ms)
    await this.tab.wait(0)
  }

  // A step may go to a `pitch` on the mountain, or `over` a button.
  #take({ ms, hand, does, pitch, over, name }) {
    const { tab, boxes } = this
    const at = this.firstBeat + ms
    let place
    if (pitch != null) place = placeOfPitch(boxes.stage, pitch, 0.3 + ms / 16_000)
    if (over) place = placeIn(boxes[over])
    switch (hand) {
      case "mouse": return tab.mouse(does, { place, at })
      case "finger": return tab.touch(does, { place, at })
      case "space": return tab.key(does, "space", { at })
      case "key": return tab.press(keyOf[name] ?? name, { at })
      case "tap": return Promise.all(["down", "up"].map(does =>
        tab.touch(does, { finger: 1, place: placeIn(boxes[name]), at })))
    }
  }
}
