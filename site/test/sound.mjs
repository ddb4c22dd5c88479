#!/usr/bin/env node
// Plays the built page in Chromium, and listens to what reaches the speaker.
import assert from "node:assert/strict"
import { loudness, loudnessAt } from "./support/ear.mjs"
import { pageTest } from "./support/tab.mjs"

pageTest("the pointer is heard at its pitch and in its register, until it's let go", async tab => {
  await tab.point(300)
  await tab.mouse("down")
  await tab.hears("C4 in chest")
  for (const [pitch, sound] of [[700, "G4 in chest"], [1000, "C5 in head"], [700, "G4 in head"]]) {
    await tab.point(pitch)
    await tab.hears(sound)
  }

  await tab.mouse("up")
  await tab.hears("silence")
  await tab.shows("[role=alert].warning", [])
})

pageTest("a key wakes the sound too, and a vowel's crack is heard", async tab => {
  await tab.point(700)
  await tab.key("down", "space")
  await tab.hears("G4 in chest")
  await tab.press("g")
  await tab.press("s")
  await tab.hears("G4 in head")
})

pageTest("a finger wakes the sound, and the teacher is heard singing the call", async tab => {
  await tab.tap("Listen")
  for (const sound of ["C4 in chest", "E4 in chest", "C5 in head"]) {
    await tab.hears(sound)
    await tab.wait(600)
  }

  await tab.wait(400)
  await tab.hears("silence")
})

pageTest("the teacher is heard singing a moved call at once", async tab => {
  await tab.tap("Higher")
  for (const sound of ["D4 in chest", "F4 in chest", "D5 in head"]) {
    await tab.hears(sound)
    await tab.wait(600)
  }
})

// Each bell is known by an overtone that the voice doesn't have.
async function bellsRung(tab) {
  const stretches = await tab.hears("silence", 20)
  const peaks = [523.25, 659.25, 784].map(hertz =>
    Math.max(...stretches.map(stretch => loudnessAt(stretch, 2.43 * hertz))))
  return peaks.filter(peak => peak > 0.005).length
}

pageTest("a bell rings for each star, and a playback is heard with its crack", async tab => {
  for (const [pitches, stars] of [[[300, 1200, 500, 1000], 1], [[300, 500, 1000], 3]]) {
    await tab.trace(pitches)
    await tab.hears("C5 in head")
    await tab.mouse("up")
    assert.equal(await bellsRung(tab), stars)
  }

  await tab.click("Hear mine, fast")
  for (const sound of ["C4 in chest", "E4 in chest", "C5 in head"]) {
    await tab.hears(sound)
    await tab.wait(300)
  }

  assert.equal(await bellsRung(tab), 0)
})

// How loud it is about a quarter of a second after a long note has ended.
async function echoOfNote(tab) {
  await tab.point(1000)
  await tab.mouse("down")
  await tab.hears("C5 in head", 9)
  await tab.mouse("up")
  const levels = (await tab.hears("silence", 20)).map(stretch => loudness(stretch.samples))
  const end = levels.findLastIndex(level => level > 0.07)
  return Math.max(...levels.slice(end + 5, end + 8))
}

pageTest("the valley has a louder echo, and a band that plays when it's asked to", async tab => {
  const inLesson = await echoOfNote(tab)
  await tab.click("Echo valley")
  assert.ok(await echoOfNote(tab) > 2 * inLesson)

  await tab.click("Oom-pah band")
  await tab.hears("noise", 40)
  await tab.click("Oom-pah band")
  await tab.hears("silence", 20)
})
