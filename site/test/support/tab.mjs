// A tab of the built page, with a player's hands and ears.
import assert from "node:assert/strict"
import { readFileSync } from "node:fs"
import { after, before, test } from "node:test"
import { setTimeout as sleep } from "node:timers/promises"
import { isDeepStrictEqual } from "node:util"
import { serveSite, startChromium } from "./chromium.mjs"
import { describe } from "./ear.mjs"

const sourceOf = file => readFileSync(new URL(file, import.meta.url), "utf8")
const patienceMs = 30_000

let site, chromium
before(async () => [site, chromium] = [await serveSite(), startChromium()])
after(async () => {
  await chromium.close()
  site.close()
})

// Runs a test in a fresh browser profile. `setUp` is a function to run in the tab before the page.
// With `touchScreen`, it's a phone whose screen has that width and height. The page's clock is
// staged, unless the test is `inRealTime`.
export function pageTest(title, body, options = {}) {
  const { host = "127.0.0.1", setUp = () => {}, touchScreen, inRealTime = false } = options
  test(title, { timeout: 4 * patienceMs }, async t => {
    const { browserContextId } = await chromium.send("Target.createBrowserContext")
    t.after(() => chromium.send("Target.disposeBrowserContext", { browserContextId }))
    const blank = { url: "about:blank", browserContextId }
    const { targetId } = await chromium.send("Target.createTarget", blank)
    const { sessionId } = await chromium.send("Target.attachToTarget", { targetId, flatten: true })

    const tab = new Tab(sessionId)
    await tab.send("Page.enable")
    await tab.send("Emulation.setFocusEmulationEnabled", { enabled: true })
    if (touchScreen) {
      await tab.send("Emulation.setTouchEmulationEnabled", { enabled: true, maxTouchPoints: 5 })
      await tab.resize(...touchScreen)
    }

    const scripts = [sourceOf("rig.js"), inRealTime ? "" : sourceOf("clock.js"), `(${setUp})()`]
    await tab.send("Page.addScriptToEvaluateOnNewDocument", { source: scripts.join("\n") })
    await tab.send("Page.navigate", { url: `http://${host}:${site.port}/` })
    await tab.shows("h2", ["First crack"])
    await body(tab)
  })
}

class Tab {
  #unheard = []

  constructor(sessionId) {
    this.send = (method, params) => chromium.send(method, params, sessionId)
  }

  // Calls a function in the tab.
  async run(code, ...values) {
    const expression = `(${code})(...${JSON.stringify(values)})`
    const { result, exceptionDetails } =
      await this.send("Runtime.evaluate", { expression, awaitPromise: true, returnByValue: true })
    assert.equal(exceptionDetails?.exception.description, undefined)
    return result.value
  }

  // Lets this much time pass on the page's clock.
  wait(ms) { return this.run(ms => clock.wait(ms), ms) }

  // Waits until a function in the tab gives this answer.
  async becomes(code, wanted, ...values) {
    const deadline = Date.now() + patienceMs
    const read = () => this.run(code, ...values)
    while (!isDeepStrictEqual(await read(), wanted) && Date.now() < deadline) await sleep(20)
    assert.deepEqual(await read(), wanted)
  }

  shows(selector, texts) {
    const textsOf = all => [...document.querySelectorAll(all)].map(it => it.textContent)
    return this.becomes(textsOf, texts, selector)
  }

  #placeOf(selector, text, down) {
    return this.run((selector, text, down) => {
      const box = [...document.querySelectorAll(selector)]
        .find(it => it.textContent.includes(text))
        .getBoundingClientRect()
      return { x: box.x + box.width / 2, y: box.y + box.height * down }
    }, selector, text, down)
  }

  #placeOfPitch(pitch) { return this.#placeOf("#stage", "", (1520 - pitch) / 1640) }

  #mouse(type) {
    const button = type == "mouseMoved" ? {} : { button: "left", clickCount: 1 }
    return this.send("Input.dispatchMouseEvent", { type, ...this.place, ...button })
  }

  pointerDown() { return this.#mouse("mousePressed") }

  pointerUp() { return this.#mouse("mouseReleased") }

  // Points at a height of the stage, given as a pitch.
  async point(pitch) {
    this.place = await this.#placeOfPitch(pitch)
    await this.#mouse("mouseMoved")
  }

  // Moves the pointer sideways, at the same height of the screen.
  slide(pixels) {
    this.place.x += pixels
    return this.#mouse("mouseMoved")
  }

  resize(width, height) {
    const metrics = { width, height, deviceScaleFactor: 1, mobile: false }
    return this.send("Emulation.setDeviceMetricsOverride", metrics)
  }

  async click(text) {
    this.place = await this.#placeOf("h1, button, label, [role=tab]", text, 0.5)
    await this.#mouse("mouseMoved")
    await this.pointerDown()
    await this.pointerUp()
  }

  #touch(type, ...touchPoints) { return this.send("Input.dispatchTouchEvent", { type, touchPoints }) }

  async tap(text) {
    await this.#touch("touchStart", await this.#placeOf("button", text, 0.5))
    await this.fingerUp()
  }

  // Like `trace`, but with a finger, which stays down.
  async traceByFinger(pitches) {
    for (const [i, pitch] of pitches.entries()) {
      await this.#touch(i == 0 ? "touchStart" : "touchMove", await this.#placeOfPitch(pitch))
      await this.wait(300)
    }
  }

  fingerUp() { return this.#touch("touchEnd") }

  // Interrupts the touch, as an incoming call would.
  cancelTouch() { return this.#touch("touchCancel") }

  keyDown(key) { return this.send("Input.dispatchKeyEvent", { type: "keyDown", ...keys[key] }) }

  keyUp(key) { return this.send("Input.dispatchKeyEvent", { type: "keyUp", ...keys[key] }) }

  async press(key) {
    await this.keyDown(key)
    await this.keyUp(key)
  }

  // Presses a key as some keyboard would report it.
  async strike(event) {
    await this.send("Input.dispatchKeyEvent", { type: "keyDown", ...event })
    await this.send("Input.dispatchKeyEvent", { type: "keyUp", ...event })
  }

  // Holds each pitch for long enough to be a note, and keeps the button down.
  async trace(pitches) {
    await this.point(pitches[0])
    await this.pointerDown()
    for (const pitch of pitches) {
      await this.point(pitch)
      await this.wait(300)
    }
  }

  // Listens until both ears have had the same sound for some stretches in a row, of about a
  // twentieth of a second each. It returns all that the left ear had until then.
  async hears(wanted, inARow = 3) {
    const deadline = Date.now() + patienceMs
    const stretches = [], heard = []
    while (heard.length < inARow || heard.slice(-inARow).some(sound => sound != wanted)) {
      assert.ok(Date.now() < deadline, `wanted ${wanted}, but heard [${[...new Set(heard)]}]`)
      if (this.#unheard.length == 0) {
        await sleep(50)
        this.#unheard = await this.run(() => rig.take())
        continue
      }

      this.rate ??= await this.run(() => rig.context.sampleRate)
      const [left, right] = earsOf(this.#unheard.shift(), this.rate)
      stretches.push(left)
      heard.push([...new Set([left, right].map(describe))].join(" / "))
    }

    return stretches
  }

  // All that the left ear has had since it last listened, with the time at which each stretch ended.
  async recording() {
    const [taken, ends, rate] = await this.run(() => [rig.take(), rig.ends, rig.context.sampleRate])
    return taken.map((text, i) => ({ ...earsOf(text, rate)[0], end: ends.at(i - taken.length) }))
  }
}

function earsOf(base64, rate) {
  const both = new Float32Array(new Uint8Array(Buffer.from(base64, "base64")).buffer)
  return [both.subarray(0, both.length / 2), both.subarray(both.length / 2)]
    .map(samples => ({ samples, rate }))
}

const keys = {
  space: { key: " ", code: "Space", windowsVirtualKeyCode: 32 },
  escape: { key: "Escape", code: "Escape", windowsVirtualKeyCode: 27 },
  g: { key: "g", code: "KeyG", windowsVirtualKeyCode: 71 },
  s: { key: "s", code: "KeyS", windowsVirtualKeyCode: 83 },
}
