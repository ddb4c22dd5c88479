#!/usr/bin/env node
// Plays the built page in Chromium, and listens to what reaches the speaker.
import { pageTest } from "./support/tab.mjs"

pageTest("the pointer is heard at its pitch and in its register, until it's let go", async tab => {
  await tab.point(300)
  await tab.pointerDown()
  await tab.hears("C4 in chest")
  for (const [pitch, sound] of [[700, "G4 in chest"], [1000, "C5 in head"], [700, "G4 in head"]]) {
    await tab.point(pitch)
    await tab.hears(sound)
  }

  await tab.pointerUp()
  await tab.hears("silence")
  await tab.shows("[role=alert].warning", [])
})

pageTest("a key wakes the sound too, and a vowel's crack is heard", async tab => {
  await tab.point(700)
  await tab.keyDown("space")
  await tab.hears("G4 in chest")
  await tab.press("g")
  await tab.press("s")
  await tab.hears("G4 in head")
})

pageTest("a finger wakes the sound, and the teacher is heard singing the call", async tab => {
  await tab.tap("Listen")
  for (const sound of ["C4 in chest", "E4 in chest", "C5 in head"]) {
    await tab.hears(sound)
    await tab.wait(600)
  }

  await tab.wait(400)
  await tab.hears("silence")
})
