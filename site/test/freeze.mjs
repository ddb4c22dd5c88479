#!/usr/bin/env node
// Freezes the built page in the middle of a song's line, and checks what the singing earns.
import assert from "node:assert/strict"
import { C4, C5, breath, notesOf, perform, withFingers, withMouse } from "./support/soloist.mjs"
import { pageTest } from "./support/tab.mjs"

// The figures are Notes, Cracks, Time and the line's score.
function assertPerfect({ figures, slips }) {
  assert.deepEqual({ figures, slips }, { figures: [100, 100, 100, 100], slips: [] })
}

for (const [pace, freeze] of [["Walk", [2200, 4000]], ["Dance", [1500, 2000]]]) {
  pageTest(`a vowel's key counts from when it was pressed, in a freeze at ${pace}`, async tab => {
    const steps = breath(notesOf("Edelweiss", pace))
    assertPerfect(await perform(tab, steps, { song: "Edelweiss", pace, freezes: [freeze] }))
  }, withMouse)
}

for (const thaw of [800, 1800]) {
  pageTest(`Space counts from when it was pressed, in a freeze until ${thaw} ms`, async tab => {
    const aiming = { ms: -150, hand: "mouse", does: "move", pitch: C4 }
    const steps = [aiming, ...breath(notesOf("Cowbells"), { bySpace: true })]
    assertPerfect(await perform(tab, steps, { freezes: [[-200, thaw]] }))
  }, withMouse)
}

for (const [song, freeze] of [
  ["Cowbells", [1000, 2000]], ["Cowbells", [-200, 800]], ["Edelweiss", [2200, 4000]],
]) {
  pageTest(`what fingers sing of ${song} counts, in a freeze from ${freeze[0]} ms`, async tab => {
    const steps = breath(notesOf(song), { hand: "finger" })
    assertPerfect(await perform(tab, steps, { song, freezes: [freeze] }))
  }, withFingers)
}

for (const [hand, device] of [["mouse", withMouse], ["finger", withFingers]]) {
  pageTest(`a freeze doesn't forgive a ${hand}'s late note`, async tab => {
    const steps = breath(notesOf("Cowbells").with(2, [C5, 2150]), { hand })
    const { figures, slips } = await perform(tab, steps, { freezes: [[1000, 2500]] })
    assert.deepEqual(figures, [100, 100, 80, 90])
    assert.deepEqual(slips, ["ho C5 in head✓late"])
  }, device)
}
