#!/usr/bin/env node
// Plays the built page in ways that the page tests can't, such as by places on the screen.
import { C4, startSong } from "./support/soloist.mjs"
import { pageTest } from "./support/tab.mjs"

pageTest("sliding along a note stays on it, after scrolling down to read a score", async tab => {
  await tab.resize(768, 950)
  await tab.trace([300, 500, 1000])
  await tab.mouse("up")
  await tab.shows(".total", ["100 / 100"])
  await tab.run(() => scrollBy(0, 300))

  await tab.point(700)
  await tab.mouse("down")
  await tab.wait(100)
  await tab.slide(20)
  await tab.wait(100)
  await tab.shows(".readout", ["G4 in chest"])
})

// The singer has a halo, which has no text, while the voice sounds.
const showsVoice = (tab, isSounding) => tab.shows(".singer .halo", isSounding ? [""] : [])

async function holdEachButton(tab) {
  await tab.point(C4)
  for (const button of ["right", "left"]) {
    await tab.mouse("down", { button, at: await tab.now() })
    await tab.wait(500)
    await showsVoice(tab, button == "left")
    await tab.mouse("up", { button, at: await tab.now() })
  }
}

pageTest("only the mouse's left button sings in a lesson", holdEachButton)

pageTest("only the mouse's left button sings in a song's turn", async tab => {
  const { firstBeat } = await startSong(tab)
  await tab.leapTo(firstBeat)
  await holdEachButton(tab)
})

pageTest("leaving the window ends a lesson's breath, which is scored and saved", async tab => {
  await tab.trace([300, 500], 500)
  await showsVoice(tab, true)
  await tab.leaveWindow()
  await showsVoice(tab, false)
  await tab.shows(".total", ["33 / 100"])
  await tab.becomes(() => localStorage.progress, `{"bests":{"crack":33}}`)
})

// What the keys that are marked A S D F G 1 2 3 type, and where they are if that's not the usual.
const [ctrl, shift] = [2, 8]
const usual = ["KeyA", "KeyS", "KeyD", "KeyF", "KeyG", "Digit1", "Digit2", "Digit3"]
const keyboards = {
  "an American keyboard": { typed: "asdfg123" },
  "an American keyboard with Shift": { typed: "ASDFG!@#", modifiers: shift },
  "an American keyboard with Caps Lock": { typed: "ASDFG123" },
  "a German keyboard with Shift": { typed: 'ASDFG!"§', modifiers: shift },
  "a French keyboard": { typed: 'asdfg&é"', codes: usual.with(0, "KeyQ") },
  "a Russian keyboard": { typed: "фывап123" },
  "a Dvorak keyboard": {
    typed: "asdfg123",
    codes: ["KeyA", "Semicolon", "KeyH", "KeyY", "KeyU", "Digit1", "Digit2", "Digit3"],
  },
}

const chosen = "[aria-pressed=true] kbd"

for (const [keyboard, { typed, codes = usual, modifiers = 0 }] of Object.entries(keyboards)) {
  pageTest(`each vowel and effort is chosen by the key that it shows, on ${keyboard}`, async tab => {
    await tab.trace([300])
    for (const [i, cap] of [..."ASDFG123"].entries()) {
      await tab.press({ key: typed[i], code: codes[i], modifiers })
      await tab.shows(chosen, i < 5 ? [cap, "2"] : ["G", cap])
    }
  })
}

pageTest("a key with another mark, or one that's pressed with Ctrl, chooses nothing", async tab => {
  await tab.press({ key: "q", code: "KeyA" })
  await tab.press({ key: "-", code: "KeyD" })
  await tab.press({ key: "G", code: "KeyG", modifiers: ctrl + shift })
  await tab.press({ key: "3", code: "Digit3" })
  await tab.shows(chosen, ["S", "3"])
})

pageTest("J still moves the call once the button that had the focus is disabled", async tab => {
  await tab.click("Higher")
  await tab.click("Higher")
  await tab.shows(".moves :disabled", ["Higher"])
  await tab.press({ key: "j", code: "KeyJ" })
  await tab.shows(".moves p", ["1 step higher"])
})
