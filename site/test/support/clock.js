// Runs in the tab before the page does. It stages the page's clock, which then moves only when a
// test says so, so that a slow machine can't change what's sung.
{
  let now = 0
  const onNextFrame = requestAnimationFrame.bind(window)
  window.requestAnimationFrame = run => onNextFrame(() => run(now))
  performance.now = () => now

  // The browser's stamps wander by a fraction of a millisecond, so these are rounded to the tens
  // that were sent.
  const stamp = Object.getOwnPropertyDescriptor(Event.prototype, "timeStamp").get
  Object.defineProperty(Event.prototype, "timeStamp", {
    get() { return 10 * Math.round(stamp.call(this) / 10) },
  })

  const frame = () => new Promise(resolve => onNextFrame(() => setTimeout(resolve)))
  window.clock = {
    leapTo(time) { now = Math.max(now, time) },

    // The page really is frozen for a while, so that the browser holds its input back.
    freezeUntil(time) {
      for (const end = Date.now() + 300; Date.now() < end;);
      clock.leapTo(time)
    },

    // Lets this much time pass, at ten frames a second.
    async wait(ms) {
      await frame()
      for (const end = now + ms; now < end; await frame()) now = Math.min(now + 100, end)
    },
  }
}
