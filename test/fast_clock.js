// Gives a page clocks that move only when a test says so, and notes each bell that would be heard.
// As in Chromium at its worst, a hidden tab's timers wake once a minute, and its sound keeps time.
(() => {
  const timers = new Map(), sources = new Set(), contexts = new Set(), began = Date.now()
  let now = 0, soundNow = 0, lastId = 0, sound = "running", whenRunning = []

  performance.now = () => now
  Date.now = () => began + now
  window.setTimeout = (run, wait = 0, ...values) => {
    timers.set(++lastId, { run: () => run(...values), at: now + wait })
    return lastId
  }
  window.clearTimeout = id => timers.delete(id)

  Object.defineProperties(BaseAudioContext.prototype, {
    currentTime: { get: () => soundNow / 1000 },
    state: { get: () => sound == "running" ? "running" : "suspended" },
  })
  AudioContext.prototype.resume = async () => {
    if (sound == "asleep") setSound("running")
    if (sound != "running") await new Promise(go => whenRunning.push(go))
  }
  AudioScheduledSourceNode.prototype.start = function (at = 0) {
    sources.add(Object.assign(this, { startAt: at * 1000, stopAt: Infinity }))
    contexts.add(this.context)
  }
  AudioScheduledSourceNode.prototype.stop = function (at = 0) { this.stopAt = at * 1000 }

  // Sound is "running", "refused" by the device, or "asleep" until the page asks for it.
  function setSound(state) {
    sound = state == "asleep" && whenRunning.length ? "running" : state
    if (sound == "running") whenRunning.splice(0).forEach(go => go())
    contexts.forEach(context => context.dispatchEvent(new Event("statechange")))
  }

  const isBell = source => source.frequency?.value == 396
  const settle = () => new Promise(done => {
    const { port1, port2 } = new MessageChannel()
    port1.onmessage = () => done(port1.close())
    port2.postMessage(0)
  })

  function* dueEvents() {
    for (const [id, { run, at }] of timers) {
      const wakes = document.hidden ? Math.ceil(at / 60000) * 60000 : at
      yield [wakes, () => { timers.delete(id); run() }]
    }
    for (const source of sound == "running" ? sources : []) {
      if (!source.hasBegun && source.startAt < source.stopAt && source.stopAt > soundNow) {
        yield [now + source.startAt - soundNow, () => {
          source.hasBegun = true
          if (isBell(source)) listener.bells.push(now)
        }]
      } else {
        yield [now + source.stopAt - soundNow, () => {
          sources.delete(source)
          source.dispatchEvent(new Event("ended"))
        }]
      }
    }
  }

  function moveTo(time) {
    if (time <= now) return
    if (sound == "running") soundNow += time - now
    now = time
  }

  window.listener = {
    bells: [],
    setSound,
    isRinging: () => [...sources].some(it => isBell(it) && it.hasBegun && it.stopAt > soundNow),
    stopPage: time => { now += time },
    async wait(time) {
      for (const end = now + time; ; ) {
        await settle()
        const [at, happen] = [...dueEvents()].sort((a, b) => a[0] - b[0])[0] ?? [Infinity]
        moveTo(Math.min(at, end))
        if (at > end) return
        happen()
      }
    },
  }
})()
