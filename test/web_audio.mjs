#!/usr/bin/env node
// Tries the page on a real Web Audio that misbehaves.
import { deepEqual, equal } from "node:assert/strict"
import { test } from "node:test"
import { open_tab } from "./support/chromium.mjs"

test("if the browser refuses to start sound, the game goes on and its win is kept", async t => {
  const tab = await open_tab(t, "/?street=1", () => {
    window.tries = 0
    window.AudioContext = function () {
      tries += 1
      throw new DOMException("no device", "NotSupportedError")
    }
  })

  await tab.play("2L")
  deepEqual(await tab.score(), ["1", "2", "0/3"])
  await tab.play("2L")
  await tab.until(() => document.querySelectorAll(".result .lit").length === 3)
  equal(await tab.run(() => tries), 2)
  await tab.visit("/?street=1")
  await tab.click("Streets")
  equal((await tab.texts("li small"))[0], "Par 2, best 2")
  deepEqual(tab.errors, [])
})
