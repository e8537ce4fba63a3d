// Measures every screen and dialog, with the browser's own scrollbars.
import { deepEqual } from "node:assert/strict"
import { test } from "node:test"
import { open_tab } from "./chromium.mjs"
import { first_draft } from "./links.mjs"
import { refuse_clipboard, refuse_storing } from "./mishaps.mjs"

const widest_name = first_draft("W".repeat(30))

async function win(tab) {
  await tab.play("2L 2L")
  await tab.until(() => document.querySelector(".result") !== null)
}

async function build(tab) {
  await tab.click("Change this street")
  await tab.until(() => document.querySelector(".sharing") !== null)
}

async function open_streets(tab) {
  await tab.play("2L")
  await tab.click("Streets")
}

// Each has its address, and the steps that bring it up.
const screens = {
  "street 12": ["/?street=12", tab => tab.click("Hint")],
  "the longest story": ["/?street=4", () => {}],
  "a night": ["/?night=2027-09-22", () => {}],
  "a refused link": ["/?built=x", () => {}],
  "a result": ["/?street=1", win],
  "a built street's result": [widest_name, win],
  "the builder": ["/?street=12", build],
  "the builder, with the widest name and all its warnings": [widest_name, async tab => {
    await tab.run(refuse_storing)
    await tab.run(refuse_clipboard)
    await build(tab)
    await tab.click("Copy link")
    await tab.until(() => document.querySelector(".sharing small").textContent !== "")
  }],
  "How to play": ["/?street=1", tab => tab.click("How to play")],
  "Streets": [widest_name, open_streets],
  "Forget's question": [widest_name, async tab => {
    await open_streets(tab)
    await tab.click(`Forget ${"W".repeat(30)}`)
  }],
  "Replace's question": [widest_name, async tab => {
    await build(tab)
    await tab.visit("/?street=3")
    await tab.click("Change this street")
  }],
  "a win that couldn't be saved": ["/?street=1", async tab => {
    await tab.run(refuse_storing)
    await win(tab)
  }],
}

// Returns what's wrong with the page as it stands.
function measure(text_size) {
  const page = document.documentElement, faults = []
  const name_of = it => `${it.localName} “${it.textContent.slice(0, 20)}”`
  if (parseFloat(getComputedStyle(page).fontSize) !== text_size) faults.push("the text is resized")
  if (page.scrollWidth > page.clientWidth) faults.push("the page scrolls sideways")
  for (const it of document.querySelectorAll("body *:not(svg *, .sr-only, .change span, option)")) {
    const box = it.getBoundingClientRect()
    if (box.width === 0) continue
    if (box.left < -0.5 || box.right > page.clientWidth + 0.5) faults.push(`${name_of(it)} is outside`)
    const spills = it.scrollWidth > it.clientWidth + 1
    if (spills && it.matches("dialog, .settings, .piece-name, a, button, h2, p")) {
      faults.push(`${name_of(it)} is too narrow for what's in it`)
    }

    const bar = it.parentElement.closest("footer")?.getBoundingClientRect()
    if (bar && (box.top < bar.top - 1 || box.bottom > bar.bottom + 1)) {
      faults.push(`${name_of(it)} sticks out of the footer`)
    }
  }

  if ([...document.querySelectorAll(".window")].some(it => it.getBoundingClientRect().width < 36)) {
    faults.push("a house is under 36 pixels wide")
  }

  // Stet makes room under the page for a notice, so that it can't hide anything.
  const may_scroll = text_size > 16 || document.querySelector("#notices [role=alert]") !== null
    || innerHeight < 320 || (innerWidth < 568 && innerHeight < 568)
  if (!may_scroll && page.scrollHeight > page.clientHeight) faults.push("the page scrolls down")
  return faults
}

// Each of `windows` has the size of the browser's text, a width and a height.
export function test_every_screen(windows) {
  for (const [name, [address, bring_up]] of Object.entries(screens)) {
    test(`it fits every window: ${name}`, async t => {
      const tab = await open_tab(t, address)
      await bring_up(tab)
      const found = {}
      for (const [index, [text, width, height]] of windows.entries()) {
        if (text !== windows[index - 1]?.[0]) await tab.set_text_size(text)
        await tab.resize(width, height)
        for (const fault of await tab.run(measure, text)) {
          (found[fault] ??= new Set()).add(`${width}x${height}/${text}`)
        }
      }

      deepEqual(Object.entries(found).map(([fault, at]) => `${fault} at ${[...at].join(" ")}`), [])
    })
  }
}
