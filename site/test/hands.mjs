#!/usr/bin/env node
// Plays the built page in ways that the page tests can't, such as by places on the screen.
import { pageTest } from "./support/tab.mjs"

pageTest("sliding along a note stays on it, after scrolling down to read a score", async tab => {
  await tab.resize(768, 950)
  await tab.trace([300, 500, 1000])
  await tab.pointerUp()
  await tab.shows(".total", ["100 / 100"])
  await tab.run(() => scrollBy(0, 300))

  await tab.point(700)
  await tab.pointerDown()
  await tab.wait(100)
  await tab.slide(20)
  await tab.wait(100)
  await tab.shows(".readout", ["G4 in chest"])
})
