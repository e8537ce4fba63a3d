#!/usr/bin/env node
// Tries saved games on what only a real browser has: pages that it keeps for Back, and a storage
// that fills up.
import { deepEqual } from "node:assert/strict"
import { test } from "node:test"
import { open_tab } from "./support/chromium.mjs"

test("a page that the browser kept for Back has the game that was left last", async t => {
  const tab = await open_tab(t, "/?street=3")
  await tab.play("1R")
  await tab.click("Hint")
  await tab.run(() => { window.first_stage = document.querySelector(".stage") })
  await tab.visit("/?street=3&again")
  await tab.play("4R")
  await tab.run(() => history.back())
  await tab.until(() => window.first_stage && document.querySelector(".hinted") === null)
  deepEqual(await tab.score(), ["2", "3", "1/4"])
  deepEqual(await tab.texts(".advice, .bubble"), ["Pick a window to shout from."])

  // A picture that's drawn afresh has no aerial to turn.
  deepEqual(await tab.run(() => first_stage.isConnected), false)
})
