// A tab of the built page, with a player's hands and ears.
import assert from "node:assert/strict"
import { readFileSync } from "node:fs"
import { after, before, test } from "node:test"
import { setTimeout as sleep } from "node:timers/promises"
import { isDeepStrictEqual } from "node:util"
import { serveSite, startChromium } from "./chromium.mjs"
import { describe } from "./ear.mjs"
import { placeIn, placeOfPitch } from "./places.mjs"

const sourceOf = file => readFileSync(new URL(file, import.meta.url), "utf8")
const patienceMs = 30_000

let site, chromium
before(async () => [site, chromium] = [await serveSite(), startChromium()])
after(async () => {
  await chromium.close()
  site.close()
})

// Runs a test in a fresh browser profile. `setUp` is a function to run in the tab before the page.
// With `touchScreen`, it's a phone whose screen has that width and height. The page's clock is
// staged, unless the test is `inRealTime`.
export function pageTest(title, body, options = {}) {
  const { host = "127.0.0.1", setUp = () => {}, touchScreen, inRealTime = false } = options
  test(title, { timeout: 4 * patienceMs }, async t => {
    const { browserContextId } = await chromium.send("Target.createBrowserContext")
    t.after(() => chromium.send("Target.disposeBrowserContext", { browserContextId }))
    const blank = { url: "about:blank", browserContextId }
    const { targetId } = await chromium.send("Target.createTarget", blank)
    const { sessionId } = await chromium.send("Target.attachToTarget", { targetId, flatten: true })

    const tab = new Tab(sessionId)
    await tab.send("Page.enable")
    await tab.send("Emulation.setFocusEmulationEnabled", { enabled: true })
    if (touchScreen) {
      await tab.send("Emulation.setTouchEmulationEnabled", { enabled: true, maxTouchPoints: 5 })
      await tab.resize(...touchScreen)
    }

    const scripts = [sourceOf("rig.js"), inRealTime ? "" : sourceOf("clock.js"), `(${setUp})()`]
    await tab.send("Page.addScriptToEvaluateOnNewDocument", { source: scripts.join("\n") })
    await tab.send("Page.navigate", { url: `http://${host}:${site.port}/` })
    await tab.shows("h2", ["First crack"])
    tab.timeOrigin = await tab.run(() => performance.timeOrigin)
    await body(tab)
  })
}

class Tab {
  #unheard = []
  #mousePlace
  #heldButton = "none"
  #fingerPlaces = []

  constructor(sessionId) {
    this.send = (method, params) => chromium.send(method, params, sessionId)
  }

  // Calls a function in the tab.
  async run(code, ...values) {
    const expression = `(${code})(...${JSON.stringify(values)})`
    const { result, exceptionDetails } =
      await this.send("Runtime.evaluate", { expression, awaitPromise: true, returnByValue: true })
    assert.equal(exceptionDetails?.exception.description, undefined)
    return result.value
  }

  // Lets this much time pass on the page's clock.
  wait(ms) { return this.run(ms => clock.wait(ms), ms) }

  now() { return this.run(() => performance.now()) }

  leapTo(time) { return this.run(time => clock.leapTo(time), time) }

  // Freezes the page until this time on its staged clock. `meanwhile` gives a list of what it sent.
  async freeze(until, meanwhile) {
    const frozen = this.run(time => clock.freezeUntil(time), until)
    await sleep(40)
    await Promise.all([frozen, ...meanwhile()])
  }

  // Waits until a function in the tab gives this answer.
  async becomes(code, wanted, ...values) {
    const deadline = Date.now() + patienceMs
    const read = () => this.run(code, ...values)
    while (!isDeepStrictEqual(await read(), wanted) && Date.now() < deadline) await sleep(20)
    assert.deepEqual(await read(), wanted)
  }

  textsOf(selector) { return this.run(textsOf, selector) }

  shows(selector, texts) { return this.becomes(textsOf, texts, selector) }

  // The box of the first match that has this text in it.
  boxOf(selector, text = "") {
    return this.run((selector, text) => [...document.querySelectorAll(selector)]
      .find(it => it.textContent.includes(text))
      .getBoundingClientRect().toJSON(), selector, text)
  }

  resize(width, height) {
    const metrics = { width, height, deviceScaleFactor: 1, mobile: false }
    return this.send("Emulation.setDeviceMetricsOverride", metrics)
  }

  leaveWindow() { return this.run(() => dispatchEvent(new Event("blur"))) }

  // All input goes through `mouse`, `touch` and `key`. They ask the page nothing, so they work while
  // it's frozen. With `at`, an event is stamped with that time on the page's clock.
  #dispatch(device, event, at) {
    const timestamp = at == null ? undefined : (this.timeOrigin + at) / 1000
    return this.send(`Input.dispatch${device}Event`, { ...event, timestamp })
  }

  // With no `place`, the mouse stays where it is.
  mouse(does, { place = this.#mousePlace, button = "left", at } = {}) {
    const type = { down: "mousePressed", move: "mouseMoved", up: "mouseReleased" }[does]
    const buttons = does == "move" ? { button: this.#heldButton } : { button, clickCount: 1 }
    if (does != "move") this.#heldButton = does == "down" ? button : "none"
    this.#mousePlace = place
    return this.#dispatch("Mouse", { type, ...place, ...buttons }, at)
  }

  // To "cancel" interrupts every touch, as an incoming call would.
  touch(does, { finger = 0, place = this.#fingerPlaces[finger], at } = {}) {
    const type = { down: "touchStart", move: "touchMove", up: "touchEnd", cancel: "touchCancel" }[does]
    const touchPoints = does == "cancel" ? [] : [{ ...place, id: finger }]
    this.#fingerPlaces[finger] = place
    return this.#dispatch("Touch", { type, touchPoints }, at)
  }

  // A key is one of the names in `keys`, or else is given as some keyboard would report it.
  key(does, key, { at } = {}) {
    const type = { down: "keyDown", up: "keyUp" }[does]
    const reported = typeof key == "string" ? keys[key] ?? assert.fail(`no key is called ${key}`) : key
    return this.#dispatch("Key", { type, ...reported }, at)
  }

  press(key, when) { return Promise.all(["down", "up"].map(does => this.key(does, key, when))) }

  // Points at a height of the stage, given as a pitch.
  async point(pitch) {
    await this.mouse("move", { place: placeOfPitch(await this.boxOf("#stage"), pitch) })
  }

  // Moves the pointer sideways, at the same height of the screen.
  slide(pixels) {
    return this.mouse("move", { place: { ...this.#mousePlace, x: this.#mousePlace.x + pixels } })
  }

  async click(text) {
    const place = placeIn(await this.boxOf("h1, button, label, [role=tab]", text))
    for (const does of ["move", "down", "up"]) await this.mouse(does, { place })
  }

  async tap(text) {
    await this.touch("down", { place: placeIn(await this.boxOf("button", text)) })
    await this.touch("up")
  }

  // Like `trace`, but with a finger, which stays down.
  async traceByFinger(pitches) {
    for (const [i, pitch] of pitches.entries()) {
      const place = placeOfPitch(await this.boxOf("#stage"), pitch)
      await this.touch(i == 0 ? "down" : "move", { place })
      await this.wait(300)
    }
  }

  // Holds each pitch for long enough to be a note, and keeps the button down.
  async trace(pitches, holdMs = 300) {
    await this.point(pitches[0])
    await this.mouse("down")
    for (const pitch of pitches) {
      await this.point(pitch)
      await this.wait(holdMs)
    }
  }

  // Listens until both ears have had the same sound for some stretches in a row, of about a
  // twentieth of a second each. It returns all that the left ear had until then.
  async hears(wanted, inARow = 3) {
    const deadline = Date.now() + patienceMs
    const stretches = [], heard = []
    while (heard.length < inARow || heard.slice(-inARow).some(sound => sound != wanted)) {
      assert.ok(Date.now() < deadline, `wanted ${wanted}, but heard [${[...new Set(heard)]}]`)
      if (this.#unheard.length == 0) {
        await sleep(50)
        this.#unheard = await this.run(() => rig.take())
        continue
      }

      this.rate ??= await this.run(() => rig.context.sampleRate)
      const [left, right] = earsOf(this.#unheard.shift(), this.rate)
      stretches.push(left)
      heard.push([...new Set([left, right].map(describe))].join(" / "))
    }

    return stretches
  }

  // All that the left ear has had since it last listened, with the time at which each stretch ended.
  async recording() {
    const [taken, ends, rate] = await this.run(() => [rig.take(), rig.ends, rig.context.sampleRate])
    return taken.map((text, i) => ({ ...earsOf(text, rate)[0], end: ends.at(i - taken.length) }))
  }
}

const textsOf = selector => [...document.querySelectorAll(selector)].map(it => it.textContent)

function earsOf(base64, rate) {
  const both = new Float32Array(new Uint8Array(Buffer.from(base64, "base64")).buffer)
  return [both.subarray(0, both.length / 2), both.subarray(both.length / 2)]
    .map(samples => ({ samples, rate }))
}

const keys = {
  space: { key: " ", code: "Space", windowsVirtualKeyCode: 32 },
  escape: { key: "Escape", code: "Escape", windowsVirtualKeyCode: 27 },
  up: { key: "ArrowUp", code: "ArrowUp" },
  down: { key: "ArrowDown", code: "ArrowDown" },
  a: { key: "a", code: "KeyA", windowsVirtualKeyCode: 65 },
  g: { key: "g", code: "KeyG", windowsVirtualKeyCode: 71 },
  s: { key: "s", code: "KeyS", windowsVirtualKeyCode: 83 },
  1: { key: "1", code: "Digit1", windowsVirtualKeyCode: 49 },
  2: { key: "2", code: "Digit2", windowsVirtualKeyCode: 50 },
}
