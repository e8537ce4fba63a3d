#!/usr/bin/env node
// Tries the page on a real Web Audio that misbehaves.
import { deepEqual, equal } from "node:assert/strict"
import { test } from "node:test"
import { open_tab } from "./support/chromium.mjs"

// Runs in the page. It keeps the name of each part of Web Audio that's used, and has the one that's
// named by `audio.broken` throw.
function watch_audio() {
  window.audio = { used: new Set(), broken: null, notes: 0 }
  const watched = (name, real) => new Proxy(real, {
    apply: (...call) => use(name, () => Reflect.apply(...call)),
    construct: (...call) => use(name, () => Reflect.construct(...call)),
  })

  function use(name, call) {
    audio.used.add(name)
    if (name === audio.broken) throw new DOMException(name, "InvalidStateError")
    if (name === "AudioScheduledSourceNode.start") audio.notes += 1
    return call()
  }

  const types = Object.getOwnPropertyNames(window).filter(name => {
    return /^(Base)?Audio(Context|Node|Param)$/.test(name)
      || window[name]?.prototype instanceof AudioNode
  })

  for (const type of types) {
    const { prototype } = window[type]
    for (const [name, { value }] of Object.entries(Object.getOwnPropertyDescriptors(prototype))) {
      if (typeof value === "function") prototype[name] = watched(`${type}.${name}`, value)
    }
    window[type] = watched(type, window[type])
  }
}

// Runs in the page. `heard` says whether any sound has come out since `stays_silent` last began.
function add_ear() {
  let analyser
  function listen_afresh() {
    analyser = context.destination.connect(new AnalyserNode(context, { fftSize: 32768 }))
    window.heard = false
  }

  window.AudioContext = class extends AudioContext {
    #ear = new GainNode(this)

    constructor() {
      super()
      this.#ear.connect(super.destination)
      window.context = this
      listen_afresh()
    }

    get destination() { return this.#ear }
  }

  const samples = new Float32Array(32768)
  setInterval(() => {
    analyser?.getFloatTimeDomainData(samples)
    if (samples.some(sample => sample !== 0)) heard = true
  }, 20)

  window.stays_silent = seconds => {
    listen_afresh()
    return new Promise(resolve => setTimeout(() => resolve(!heard), 1000 * seconds))
  }
}

// Runs in the page, so that a busy machine can't make a shout too late to play. sound.tests has the
// tests of what's too late.
function slow_clock() {
  const now = performance.now.bind(performance)
  performance.now = () => now() / 20
}

test("if the browser refuses to start sound, the game goes on and its win is kept", async t => {
  const tab = await open_tab(t, "/?street=1", () => {
    window.tries = 0
    window.AudioContext = function () {
      tries += 1
      throw new DOMException("no device", "NotSupportedError")
    }
  })

  await tab.play("2L")
  deepEqual(await tab.score(), ["1", "2", "0/3"])
  await tab.play("2L")
  await tab.until(() => document.querySelectorAll(".result .lit").length === 3)
  equal(await tab.run(() => tries), 2)
  await tab.visit("/?street=1")
  await tab.click("Streets")
  equal((await tab.texts("li small"))[0], "Par 2, best 2")
  deepEqual(tab.errors, [])
})

test("whichever call of Web Audio throws, a shout counts, and the next one is heard", async t => {
  const sound_run = await open_tab(t, "/?street=1", watch_audio, slow_clock)
  await sound_run.play("2L")
  await sound_run.until(() => audio.notes > 0)
  await sound_run.click("Mute")

  for (const name of await sound_run.run(() => [...audio.used])) {
    await t.test(name, async t => {
      const tab = await open_tab(t, "/?street=1", watch_audio, slow_clock)
      await tab.run(name => audio.broken = name, name)
      await tab.play("2R")
      await tab.until(name => audio.used.has(name) || audio.notes > 0, name)
      await tab.click("Mute")
      await tab.click("Unmute")
      equal(await tab.run(name => audio.used.has(name), name), true)
      deepEqual(await tab.score(), ["1", "2", "0/3"])

      await tab.run(() => Object.assign(audio, { broken: null, notes: 0 }))
      await tab.play("2L")
      await tab.until(() => audio.notes > 0)
      deepEqual(await tab.score(), ["2", "2", "0/3"])
      deepEqual(tab.errors, [])
    })
  }
})

test("once the browser has suspended or closed the sound, the next shout is heard", async t => {
  for (const stop of ["suspend", "close"]) {
    const tab = await open_tab(t, "/?street=2", add_ear, slow_clock)
    await tab.play("2R")
    await tab.until(() => heard)
    await tab.until(() => stays_silent(1))
    await tab.run(stop => context[stop](), stop)
    await tab.play("2R")
    deepEqual(await tab.score(), ["2", "2", "3/3"])
    await tab.until(() => heard)
  }
})

test("Mute cuts off the bells of a win", async t => {
  const tab = await open_tab(t, "/?street=1", add_ear, slow_clock)
  await tab.play("2L 2L")
  await tab.until(() => heard)
  await tab.click("Mute")
  equal(await tab.run(() => stays_silent(2)), true)
})

test("notes that were silenced, in any way, don't come back with the sound", async t => {
  const ways = {
    "Mute, and Unmute": async tab => {
      await tab.click("Mute")
      await tab.click("Unmute")
    },
    "Mute in another tab": async tab => {
      await tab.run(() => {
        const frame = document.body.appendChild(document.createElement("iframe"))
        frame.contentWindow.localStorage.setItem("left-a-bit.sound", "false")
      })
      await tab.until(() => document.querySelector("[aria-label=Unmute]") !== null)
    },
    "leaving the page, and Back": async tab => {
      await tab.visit("/?street=2")
      await tab.run(() => history.back())
      await tab.until(() => window.context?.state === "running")
    },
    "a suspension that the browser ends": tab => tab.run(async () => {
      const change = new Promise(resolve => context.onstatechange = resolve)
      await Promise.all([context.suspend(), change])
      await context.resume()
    }),
  }

  for (const [name, silence] of Object.entries(ways)) {
    await t.test(name, async t => {
      const tab = await open_tab(t, "/?street=1", add_ear, slow_clock)
      await tab.play("2L 2L")
      await tab.until(() => heard)
      await silence(tab)
      equal(await tab.run(() => stays_silent(2)), true)
    })
  }
})
