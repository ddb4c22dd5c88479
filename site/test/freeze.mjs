#!/usr/bin/env node
// Freezes the built page in the middle of a song's line, and checks what the singing earns.
import assert from "node:assert/strict"
import { breath, notesOf, perform, withMouse } from "./support/soloist.mjs"
import { pageTest } from "./support/tab.mjs"

// The figures are Notes, Cracks, Time and the line's score.
function assertPerfect({ figures, slips }) {
  assert.deepEqual({ figures, slips }, { figures: [100, 100, 100, 100], slips: [] })
}

for (const [pace, freeze] of [["Walk", [2200, 4000]], ["Dance", [1500, 2000]]]) {
  pageTest(`a vowel's key counts from when it was pressed, in a freeze at ${pace}`, async tab => {
    const steps = breath(notesOf("Edelweiss", pace))
    assertPerfect(await perform(tab, steps, { song: "Edelweiss", pace, freezes: [freeze] }))
  }, withMouse)
}

for (const thaw of [800, 1800]) {
  pageTest(`Space counts from when it was pressed, in a freeze until ${thaw} ms`, async tab => {
    const aiming = { ms: -150, hand: "mouse", does: "move", pitch: 300 }
    const steps = [aiming, ...breath(notesOf("Cowbells"), { bySpace: true })]
    assertPerfect(await perform(tab, steps, { freezes: [[-200, thaw]] }))
  }, withMouse)
}
