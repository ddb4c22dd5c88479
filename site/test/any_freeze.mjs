#!/usr/bin/env node
// Makes up some singing with each mix of hands, and checks that it earns the same on the built page
// with and without freezes, wherever they fall.
import assert from "node:assert/strict"
import { breath, notesOf, startSong, withFingers, withMouse } from "./support/soloist.mjs"
import { pageTest } from "./support/tab.mjs"

// The same seed always gives the same draws.
function dice(seed) {
  const below = count => (seed = (seed * 48_271 + 11) % 2_147_483_647) % count
  return {
    oneOf: choices => choices[below(choices.length)],
    tens: (from, to) => from + 10 * below((to - from) / 10 + 1),
  }
}

// The notes are off their beats, a few are wrong, and some stray keys or taps come among them. A
// mouse also wanders off the mountain.
function drawSinging({ oneOf, tens }, song, hands) {
  const notes = notesOf(song, "Dance").map(([pitch, ms, vowel]) =>
    [pitch + oneOf([0, 0, 0, 0, 100, -100]), ms + tens(-150, 200), vowel])

  const strays = [0, 1].map(() => ({
    ms: tens(-600, 3000),
    hand: hands.hand == "finger" ? oneOf(["key", "tap"]) : "key",
    name: oneOf(["ah", "ee", "soft", "easy"]),
  }))

  const arrow = { ms: tens(0, 3000), hand: "key", name: oneOf(["up", "down"]) }
  const asides = hands.hand == "finger" ? [] : [0, 1, 2].map(() =>
    ({ ms: tens(0, 4000), hand: "mouse", does: "move", over: "ah" }))

  return [...breath(notes, { ...hands, stepMs: 250 }), ...strays, arrow, ...asides]
}

function drawFreezes({ tens }) {
  const [from, to] = [tens(-1800, 600), tens(700, 2000)]
  return [[from, to], [to + tens(50, 400), tens(2500, 4900)]]
}

const mixes = {
  "a mouse and keys": [{ hand: "mouse" }, withMouse],
  "a mouse, Space and keys": [{ hand: "mouse", bySpace: true }, withMouse],
  "fingers and keys": [{ hand: "finger" }, withFingers],
}

let seed = Number(process.env.SEED ?? 0)
for (const [mix, [hands, device]] of Object.entries(mixes)) {
  for (const song of ["Cowbells", "Edelweiss", "Cowbells", "Edelweiss"]) {
    const draw = dice(++seed)
    pageTest(`freezes change nothing that's earned with ${mix}, by seed ${seed}`, async tab => {
      const steps = drawSinging(draw, song, hands)
      async function earnedWith(freezes) {
        const soloist = await startSong(tab, { song, pace: "Dance" })
        await soloist.sing(steps, freezes)
        return soloist.results()
      }

      const unfrozen = await earnedWith([])
      assert.ok(unfrozen.figures[0] > 0, "some notes were heard")
      assert.deepEqual(await earnedWith(drawFreezes(draw)), unfrozen)
    }, device)
  }
}
