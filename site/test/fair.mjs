#!/usr/bin/env node
// Plays a song on the built page in real time, and checks that the sound and the screen agree.
import assert from "node:assert/strict"
import { setTimeout as sleep } from "node:timers/promises"
import { beatsIn, describe } from "./support/ear.mjs"
import { placeOfPitch } from "./support/places.mjs"
import { notesOf } from "./support/soloist.mjs"
import { pageTest } from "./support/tab.mjs"

const beatMs = 450
const median = numbers => numbers.toSorted((a, b) => a - b)[numbers.length >> 1]
const realClock = { inRealTime: true }

// Starts the first song at Dance, and returns when its first beat came, going by the marker.
async function startAndWatch(tab) {
  await tab.click("Village fair")
  await tab.hears("silence")
  await tab.click("Dance")
  await tab.run(() => {
    window.sightings = []
    requestAnimationFrame(function look(frameTime) {
      // Once the page has drawn this frame, each tenth of the stage from 8% on is a beat.
      setTimeout(() => {
        const left = parseFloat(document.querySelector(".marker")?.style.left)
        if (left >= 0) sightings.push({ at: frameTime, beats: (left - 8) / 10 })
      })

      requestAnimationFrame(look)
    })
  })

  await tab.click("Start")
  await tab.becomes(() => sightings.length > 4, true)
  return await markerStart(tab, 0) - 3 * beatMs
}

// When the marker was at a line's first beat, going by where it has been seen since this time.
async function markerStart(tab, since) {
  const seen = await tab.run(since => sightings.filter(({ at }) => at > since), since)
  return median(seen.map(({ at, beats }) => at - beats * beatMs))
}

const until = (tab, time) => tab.becomes(time => performance.now() > time, true, time)
const freezeUntil = (tab, time) => tab.run(time => { while (performance.now() < time); }, time)

// A busy machine drops a little sound now and then, so this goes by the middle one of the beats.
function assertOnTheBeat(beats, firstBeat, from, to) {
  const offsets = []
  for (let beat = from; beat < to; beat++) {
    offsets.push(Math.min(...beats.map(at => Math.abs(at - firstBeat - beat * beatMs))))
  }

  assert.ok(median(offsets) <= 50, `beats ${from} to ${to} were off by ${offsets} ms`)
}

pageTest("the band, Resi and the marker keep together through a stall, until Stop", async tab => {
  const firstBeat = await startAndWatch(tab)
  const at = beat => firstBeat + beat * beatMs
  await freezeUntil(tab, at(8))
  await until(tab, at(22))
  assert.ok(Math.abs(await markerStart(tab, at(13)) - at(15)) < 10)
  await tab.click("Stop")

  const recording = await tab.recording()
  const beats = beatsIn(recording)
  assertOnTheBeat(beats, firstBeat, 0, 3)
  assertOnTheBeat(beats, await markerStart(tab, at(13)), -2, 7)

  // Resi leapt to her C5 while the page was frozen.
  const duringC5 = recording.filter(({ end }) => at(6.3) < end && end < at(8))
  assert.ok(duringC5.map(describe).includes("C5 in head"))
  await tab.hears("silence", 20)
}, realClock)

pageTest("the band finds the beat again after the browser has held the sound back", async tab => {
  const firstBeat = await startAndWatch(tab)
  await tab.run(async () => {
    await rig.context.suspend()
    await new Promise(resolve => setTimeout(resolve, 670))
    await rig.context.resume()
  })

  await until(tab, firstBeat + 22 * beatMs)
  assertOnTheBeat(beatsIn(await tab.recording()), firstBeat, 13, 22)
}, realClock)

pageTest("going to another window abandons a song, and the band stops", async tab => {
  await startAndWatch(tab)
  await tab.leaveWindow()
  await tab.shows(".start", ["Start"])
  await tab.recording()
  await tab.hears("silence", 20)
}, realClock)

pageTest("a reply on the beat loses nothing, though the page was frozen all through it", async tab => {
  const firstBeat = await startAndWatch(tab)
  const stage = await tab.boxOf("#stage")
  await tab.run(() => {
    const speech = document.querySelector(".speech")
    window.speeches = []
    new MutationObserver(() => speeches.push(speech.textContent))
      .observe(speech, { subtree: true, childList: true, characterData: true })
  })

  await tab.point(300)
  await until(tab, firstBeat + 12 * beatMs)

  // The browser hands the page all of the moves as one, once it can listen again.
  const sent = [freezeUntil(tab, firstBeat + 26 * beatMs)]
  const moves = notesOf("Cowbells", "Dance").map(([pitch, ms], i) => [i == 0 ? "down" : "move", pitch, ms])
  for (const [does, pitch, ms] of [...moves, ["up", 300, 7 * beatMs]]) {
    const at = firstBeat + 15 * beatMs + ms
    await sleep(tab.timeOrigin + at - Date.now())
    sent.push(tab.mouse(does, { place: placeOfPitch(stage, pitch), at }))
  }

  await Promise.all(sent)
  await until(tab, firstBeat + 27 * beatMs)
  const scores = await tab.run(() => speeches.filter(words => words.includes("scores")))
  assert.deepEqual(scores, ["Line one: that scores 100."])
}, realClock)
