#!/usr/bin/env node
// Tries the page with the browser's text made larger, which a page test can't do.
import { deepEqual } from "node:assert/strict"
import { test } from "node:test"
import { open_tab } from "./support/chromium.mjs"
import { test_every_screen } from "./support/screens.mjs"
import { changes_of } from "./support/sizes.mjs"

// The layout changes at sizes that grow with the text, so these are phones and then those sizes.
test_every_screen([18, 20, 24].flatMap(text => {
  const changes = changes_of("width").map(rems => rems * text)
  return [320, 360, 390, changes[0] - 1, ...changes].flatMap(width => {
    return [256, 32 * text, 1000].map(height => [text, width, height])
  })
}))

for (const [text, width, height] of [[24, 390, 800], [20, 320, 568]]) {
  test(`the controls fit across ${width} pixels with text of ${text}, which stays larger`, async t => {
    const tab = await open_tab(t, "/?street=12")
    await tab.set_text_size(text)
    await tab.resize(width, height)
    deepEqual(await tab.run(() => {
      const page = document.documentElement
      const inside = [...document.querySelectorAll("footer button")]
        .map(it => it.getBoundingClientRect())
        .filter(box => box.left >= 0 && box.right <= page.clientWidth)
      const advice = parseFloat(getComputedStyle(document.querySelector(".advice")).fontSize)
      return { inside: inside.length, sideways: page.scrollWidth - page.clientWidth, advice }
    }), { inside: 8, sideways: 0, advice: 95 * text / 100 })
  })
}
