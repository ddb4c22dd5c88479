#!/usr/bin/env node
// Plays the built page in browsers that can't make its sound, or can't at first.
import assert from "node:assert/strict"
import { pageTest } from "./support/tab.mjs"

const alerts = "[role=alert].warning"
const notice = "This browser won't play sound here"

const silentBrowsers = {
  "on plain http": { host: "insecure.test" },
  "with no Web Audio": { setUp: () => delete window.AudioContext },
  "if the audio thread's script doesn't load": {
    setUp: () => AudioWorklet.prototype.addModule = async () => {
      throw new DOMException("It didn't load", "AbortError")
    },
  },
  "if the browser won't make an audio context": {
    setUp: () => window.AudioContext = function () {
      throw new DOMException("There's no device", "NotSupportedError")
    },
  },
}

for (const [where, browser] of Object.entries(silentBrowsers)) {
  pageTest(`${where}, the page says that it has no sound, and can still be played`, async tab => {
    await tab.point(700)
    await tab.press("g")
    await tab.shows(alerts, [notice])
    await tab.shows(".readout", ["G4 in head"])
    await tab.press("s")
    await tab.trace([300, 500, 1000])
    await tab.mouse("up")
    await tab.shows(".total", ["100 / 100"])
    await tab.shows(alerts, [notice])
  }, browser)
}

// The notice comes at the first press, when a stage that moved would steer the voice.
for (const [width, height] of [[360, 740], [768, 950], [900, 500], [1280, 800]]) {
  pageTest(`the notice doesn't move the stage, in a window ${width} wide`, async tab => {
    await tab.resize(width, height)
    await tab.point(800)
    const before = await tab.boxOf("#stage")
    await tab.mouse("down")
    await tab.shows(alerts, [notice])
    assert.deepEqual(await tab.boxOf("#stage"), before)
  }, silentBrowsers["with no Web Audio"])
}

// A browser doesn't count Escape as a press that allows sound.
pageTest("sound that was held back starts at the next press, with no notice", async tab => {
  await tab.press("escape")
  await tab.becomes(() => rig.context?.state, "suspended")
  await tab.trace([300])
  await tab.hears("C4 in chest")
  await tab.shows(alerts, [])
})

pageTest("the notice goes once a device that refused to play has played", async tab => {
  await tab.trace([300])
  await tab.hears("C4 in chest")
  await tab.run(async () => {
    await rig.context.suspend()
    rig.context.resume = async () => { throw new DOMException("It's busy", "InvalidStateError") }
  })

  await tab.mouse("up")
  await tab.shows(alerts, [notice])
  await tab.run(() => delete rig.context.resume)
  await tab.trace([1000])
  await tab.hears("C5 in head")
  await tab.shows(alerts, [])
})

const notices = ".notice"
const askForTap = "Tap once for sound"
const phone = { touchScreen: [390, 844] }

pageTest("a phone asks for a tap, and a first touch that's a breath is still scored", async tab => {
  const before = await tab.boxOf("#stage")
  await tab.shows(notices, [askForTap])
  await tab.traceByFinger([300, 500, 1000])
  await tab.shows(notices, [askForTap])
  assert.deepEqual(await tab.boxOf("#stage"), before)

  await tab.touch("up")
  await tab.shows(".total", ["100 / 100"])
  await tab.shows(notices, [])
  await tab.traceByFinger([700])
  await tab.hears("G4 in chest")
  assert.deepEqual(await tab.boxOf("#stage"), before)
}, phone)

// Each of these might come first on a phone, and some are presses that a browser doesn't count.
const openings = {
  "a tap on a button": { allows: true, act: tab => tab.tap("easy") },
  "a key": { allows: true, act: tab => tab.press("s") },
  "a mouse's click": { allows: true, act: tab => tab.click("Yodel") },
  "Escape": {
    allows: false,
    act: async tab => {
      await tab.press("escape")
      await tab.becomes(() => rig.context?.state, "suspended")
    },
  },
  "a touch that was interrupted": {
    allows: false,
    act: async tab => {
      await tab.traceByFinger([500])
      await tab.touch("cancel")
    },
  },
}

for (const [opening, { allows, act }] of Object.entries(openings)) {
  pageTest(`after ${opening}, a finger is heard or else the page asks for a tap`, async tab => {
    await act(tab)
    await tab.traceByFinger([300])
    if (!allows) {
      await tab.shows(notices, [askForTap])
      await tab.touch("up")
      await tab.traceByFinger([300])
    }

    await tab.hears("C4 in chest")
    await tab.shows(notices, [])
  }, phone)
}

for (const [where, browser] of Object.entries(silentBrowsers)) {
  pageTest(`${where}, a phone stops asking for a tap and says that it has no sound`, async tab => {
    const before = await tab.boxOf("#stage")
    await tab.shows(notices, [askForTap])
    await tab.tap("Listen")
    await tab.shows(notices, [notice])
    assert.deepEqual(await tab.boxOf("#stage"), before)
  }, { ...browser, ...phone })
}
