#!/usr/bin/env node
// Measures every screen and dialog in windows of every shape, with the browser's own scrollbars.
import { deepEqual } from "node:assert/strict"
import { test } from "node:test"
import { open_tab } from "./support/chromium.mjs"
import { code_of } from "./support/links.mjs"

// These take in both sides of each size at which the layout changes.
const widths = [320, 360, 412, 479, 480, 567, 568, 640, 799, 800, 1280]
const heights = [256, 300, 320, 340, 400, 511, 512, 568, 639, 640, 900]

const widest_name = `/?built=${code_of("W".repeat(30), [[13404, 13392, 12404], [10490070], []])}`

async function win(tab) {
  await tab.play("2L 2L")
  await tab.until(() => document.querySelector(".result") !== null)
}

async function build(tab) {
  await tab.click("Change this street")
  await tab.until(() => document.querySelector(".sharing") !== null)
}

// Each has its address, and the steps that bring it up.
const screens = {
  "street 12": ["/?street=12", tab => tab.click("Hint")],
  "the longest story": ["/?street=4", () => {}],
  "a night": ["/?night=2027-09-22", () => {}],
  "a refused link": ["/?built=x", () => {}],
  "a result": ["/?street=1", win],
  "a built street's result": [widest_name, win],
  "the builder": ["/?street=12", build],
  "the builder with the widest name": [widest_name, build],
  "How to play": ["/?street=1", tab => tab.click("How to play")],
  "Streets": [widest_name, async tab => {
    await tab.play("2L")
    await tab.click("Streets")
  }],
}

// Returns what's wrong with the page as it stands.
function measure() {
  const page = document.documentElement, faults = []
  const name_of = it => `${it.localName} “${it.textContent.slice(0, 20)}”`
  if (page.scrollWidth > page.clientWidth) faults.push("the page scrolls sideways")
  for (const it of document.querySelectorAll("body *:not(svg *, .sr-only, .change span, option)")) {
    const box = it.getBoundingClientRect()
    if (box.width === 0) continue
    if (box.left < -0.5 || box.right > page.clientWidth + 0.5) faults.push(`${name_of(it)} is outside`)
    if (it.matches("dialog, .settings, a, button, h2, p") && it.scrollWidth > it.clientWidth + 1) {
      faults.push(`${name_of(it)} is too narrow for what's in it`)
    }
  }

  if ([...document.querySelectorAll(".window")].some(it => it.getBoundingClientRect().width < 36)) {
    faults.push("a house is under 36 pixels wide")
  }

  const may_scroll = innerHeight < 320 || (innerWidth < 568 && innerHeight < 568)
  if (!may_scroll && page.scrollHeight > page.clientHeight) faults.push("the page scrolls down")
  return faults
}

for (const [name, [address, bring_up]] of Object.entries(screens)) {
  test(`it fits every window: ${name}`, async t => {
    const tab = await open_tab(t, address)
    await bring_up(tab)
    const found = {}
    for (const width of widths) {
      for (const height of heights) {
        await tab.resize(width, height)
        for (const fault of await tab.run(measure)) (found[fault] ??= []).push(`${width}x${height}`)
      }
    }

    deepEqual(Object.entries(found).map(([fault, sizes]) => `${fault} at ${sizes.join(" ")}`), [])
  })
}
