#!/usr/bin/env node
// Freezes the built page in the middle of some singing, and checks what that earns.
import assert from "node:assert/strict"
import { placeOfPitch } from "./support/places.mjs"
import {
  C4, C5, E4, G4, breath, notesOf, startSong, withFingers, withMouse,
} from "./support/soloist.mjs"
import { pageTest } from "./support/tab.mjs"

// The figures are Notes, Cracks, Time and the line's score.
function assertPerfect({ figures, slips }) {
  assert.deepEqual({ figures, slips }, { figures: [100, 100, 100, 100], slips: [] })
}

for (const [pace, freeze] of [["Walk", [2200, 4000]], ["Dance", [1500, 2000]]]) {
  pageTest(`a vowel's key counts from when it was pressed, in a freeze at ${pace}`, async tab => {
    const steps = breath(notesOf("Edelweiss", pace))
    const soloist = await startSong(tab, { song: "Edelweiss", pace })
    await soloist.sing(steps, [freeze])
    assertPerfect(await soloist.results())
  }, withMouse)
}

for (const thaw of [800, 1800]) {
  pageTest(`Space counts from when it was pressed, in a freeze until ${thaw} ms`, async tab => {
    const aiming = { ms: -150, hand: "mouse", does: "move", pitch: C4 }
    const steps = [aiming, ...breath(notesOf("Cowbells"), { bySpace: true })]
    const soloist = await startSong(tab)
    await soloist.sing(steps, [[-200, thaw]])
    assertPerfect(await soloist.results())
  }, withMouse)
}

for (const [song, freeze] of [
  ["Cowbells", [1000, 2000]], ["Cowbells", [-200, 800]], ["Edelweiss", [2200, 4000]],
]) {
  pageTest(`what fingers sing of ${song} counts, in a freeze from ${freeze[0]} ms`, async tab => {
    const steps = breath(notesOf(song), { hand: "finger" })
    const soloist = await startSong(tab, { song })
    await soloist.sing(steps, [freeze])
    assertPerfect(await soloist.results())
  }, withFingers)
}

for (const [hand, device] of [["mouse", withMouse], ["finger", withFingers]]) {
  pageTest(`a freeze doesn't forgive a ${hand}'s late note`, async tab => {
    const steps = breath(notesOf("Cowbells").with(2, [C5, 2150]), { hand })
    const soloist = await startSong(tab)
    await soloist.sing(steps, [[1000, 2500]])
    const { figures, slips } = await soloist.results()
    assert.deepEqual(figures, [100, 100, 80, 90])
    assert.deepEqual(slips, ["ho C5 in head✓late"])
  }, device)
}

for (const [hand, device] of [["mouse", withMouse], ["finger", withFingers]]) {
  pageTest(`a ${hand}'s try is still one if it's let go in a freeze over the first beat`, async tab => {
    const steps = [
      ...breath([[C4, -1200]], { hand, end: -900 }),
      ...breath([[E4, -700]], { hand, end: -400 }),
      ...breath(notesOf("Cowbells", "Dance"), { hand, stepMs: 200 }),
    ]

    const soloist = await startSong(tab, { pace: "Dance" })
    await soloist.sing(steps, [[-600, 500]])
    assertPerfect(await soloist.results())
  }, device)
}

const mouse = (ms, does, place) => ({ ms, hand: "mouse", does, ...place })

// A click on a button takes the focus from the mountain, so that Space goes by the pointer.
const clickOnOh = [mouse(-900, "move", { over: "oh" }), mouse(-850, "down"), mouse(-800, "up")]

for (const [focus, before] of [["the mountain", []], ["a button", clickOnOh]]) {
  pageTest(`a mouse may end a freeze off the mountain, with the focus on ${focus}`, async tab => {
    const singing = breath(notesOf("Cowbells"), { bySpace: true, stepMs: 200 })
    const steps = [...before, ...singing, mouse(4200, "move", { over: "ah" })]
    const soloist = await startSong(tab)
    await soloist.sing(steps, [[-200, 4400]])
    assertPerfect(await soloist.results())
  }, withMouse)
}

pageTest("a mouse that's off the mountain in a freeze only steers if it's held", async tab => {
  const away = mouse(2000, "move", { over: "ah" })
  async function earned({ bySpace }) {
    const singing = breath(notesOf("Cowbells"), { bySpace, stepMs: 600 })
    const soloist = await startSong(tab)
    await soloist.sing([...singing, away], [[1000, 3200]])
    return soloist.results()
  }

  assertPerfect(await earned({ bySpace: true }))

  // Dragged below the mountain and back, the voice cracks twice more.
  const { figures } = await earned({ bySpace: false })
  assert.deepEqual(figures, [88, 50, 100, 69])
}, withMouse)

// Left as it was when the page froze, the first of these would score more, and the second less.
const lastLine = [[600, 0], [1100, 1200], [900, 1800], [400, 3000], [C4, 3600]]
for (const [what, notes, from, best] of [
  ["a stray crack", [...lastLine, [C5, 4500]], 4000, 20], ["the last notes", lastLine, 2500, 25],
]) {
  pageTest(`the best that's saved counts ${what}, in a freeze over the song's end`, async tab => {
    const steps = breath(notes, { hand: "finger", stepMs: 300 })
    const soloist = await startSong(tab, { line: 3 })
    await soloist.sing(steps, [[from, 7500]])
    await soloist.playToTheEnd()
    await tab.shows(".total", [`${best} / 100`])
    await tab.becomes(() => localStorage.progress, `{"bests":{"cowbells walk":${best}}}`)
  }, withFingers)
}

pageTest("the best still counts a stray crack if the results are slow to draw", async tab => {
  await tab.run(() => new MutationObserver((_, observer) => {
    if (!document.querySelector(".results")) return
    observer.disconnect()
    for (const end = Date.now() + 400; Date.now() < end;);
  }).observe(document.body, { subtree: true, childList: true }))

  const steps = breath([...lastLine, [C5, 4500]], { hand: "finger", stepMs: 300 })
  const soloist = await startSong(tab, { line: 3 })
  await soloist.sing(steps, [[4000, 7500]])
  await soloist.playToTheEnd()
  await tab.becomes(() => localStorage.progress, `{"bests":{"cowbells walk":20}}`)
}, withFingers)

pageTest("a song is saved if another tab is tapped after its end, in the same freeze", async tab => {
  const steps = breath(lastLine, { hand: "finger", stepMs: 300 })
  steps.push({ ms: 7400, hand: "tap", name: "first lesson" })
  const soloist = await startSong(tab, { line: 3 })
  await soloist.sing(steps, [[2500, 7500]])
  await soloist.playToTheEnd()
  await tab.shows("h2", ["First crack"])
  await tab.becomes(() => localStorage.progress, `{"bests":{"cowbells walk":25}}`)
}, withFingers)

pageTest("on plain http, where merged moves can't be had back, an unfrozen line counts", async tab => {
  assert.equal(await tab.run(() => "getCoalescedEvents" in PointerEvent.prototype), false)
  const soloist = await startSong(tab)
  await soloist.sing(breath(notesOf("Cowbells"), { stepMs: 200 }))
  assertPerfect(await soloist.results())
}, { ...withMouse, host: "insecure.test" })

pageTest("in a lesson, a freeze doesn't turn a passing tone into a note", async tab => {
  const stage = await tab.boxOf("#stage")
  await tab.trace([C4, E4], 500)
  await tab.point(G4)
  await tab.freeze(await tab.now() + 1000, () => [tab.mouse("move", { place: placeOfPitch(stage, C5) })])
  await tab.wait(500)
  await tab.mouse("up")
  await tab.shows(".report p", ["100 / 100", "Notes 3 of 3 in tune 100%", "Cracks 1 of 1 landed 100%"])
}, withMouse)
