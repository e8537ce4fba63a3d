#!/usr/bin/env node
// Tries the builder and built streets at their largest, with a real worker, clipboard and storage.
import { deepEqual, equal, ok } from "node:assert/strict"
import { test } from "node:test"
import { setTimeout as sleep } from "node:timers/promises"
import { open_tab } from "./support/chromium.mjs"
import { code_of, first_draft, sealed } from "./support/links.mjs"
import { fill_with_nights, refuse_clipboard } from "./support/mishaps.mjs"

// Six Grans, each four notches from her one picture, so the solver visits every position.
const slowest = (x = 540) => [[5404, 5404, 4404, 4404, 3404, 3404], [10_000_070 + x * 1000], []]

const has_verdict = text => document.querySelector(".verdict")?.textContent === text

function watch_the_page() {
  window.workers = 0
  window.Worker = class extends Worker {
    constructor(...values) {
      super(...values)
      window.workers += 1
    }
  }

  window.stalls = []
  new PerformanceObserver(list => stalls.push(...list.getEntries().map(it => it.duration)))
    .observe({ type: "longtask" })
}

test("the slowest street opens from its link, and is dragged without waiting for its par", async t => {
  const tab = await open_tab(t, `/?built=${code_of("Slowest", slowest())}`, watch_the_page)
  deepEqual(await tab.score(), ["0", "24", "0/6"])
  const solving = await tab.run(() => Math.max(...stalls))
  await tab.click("Change this street")
  await tab.until(has_verdict, "Par 24")
  const { x, y } = await tab.run(() => {
    stalls.length = 0
    const box = document.querySelector(".handle").getBoundingClientRect()
    return { x: box.x + box.width / 2, y: box.y + box.height / 2 }
  })

  // Each pause is long enough for a search to begin, and the next move has to stop it.
  await tab.mouse("mousePressed", x, y)
  for (let step = 1; step <= 40; step += 1) {
    await tab.mouse("mouseMoved", x + step / 2, y)
    if (step % 8 === 0) await sleep(200)
  }

  await tab.mouse("mouseReleased", x + 20, y)
  await tab.until(has_verdict, "Par 24")
  const [stall, workers] = await tab.run(() => [Math.max(0, ...stalls), workers])
  t.diagnostic(`opening took ${solving} ms, and the drag's longest stall was ${stall} ms`)
  ok(workers > 0 && stall < solving)
  deepEqual(tab.errors, [])
})

test("with no worker and no clipboard, there's still a verdict and a link to copy", async t => {
  const tab = await open_tab(t, "/?street=12", refuse_clipboard, () => {
    window.Worker = class extends Worker {
      constructor(_, options) { super("missing.js", options) }
    }
  })

  await tab.click("Change this street")
  await tab.until(has_verdict, "Par 9")
  await tab.click("Copy link")
  await tab.until(() => document.querySelector(".sharing small").textContent.includes("refused"))
  const link = new URL(await tab.run(() => document.querySelector("#link").value))
  equal(link.origin, await tab.run(() => location.origin))
  await tab.visit(link.pathname + link.search)
  deepEqual(await tab.texts("header h2"), ["Cup Final Way"])
  deepEqual(await tab.score(), ["0", "9", "1/6"])
})

test("Streets opens promptly with fifty of the slowest streets", async t => {
  const tab = await open_tab(t, "/?street=1")
  const entries = Array.from({ length: 50 }, (_, turn) => {
    const street = slowest(520 + turn)
    const entry = sealed(JSON.stringify({ code: code_of(`Slow ${turn}`, street), par: 24, turn }))
    return [`player-built-${JSON.stringify(street)}`, entry]
  })

  await tab.run(entries => {
    for (const [key, entry] of entries) {
      localStorage.setItem(`left-a-bit.listed.${key}`, entry)
      localStorage.setItem(`left-a-bit.game.${key}`, `{"shouts":[{"window":0,"word":"left"}]}`)
    }

    const best = Object.fromEntries(entries.map(([key]) => [key, 26]))
    localStorage.setItem("left-a-bit.progress", JSON.stringify({ best }))
  }, entries)

  await tab.visit("/?street=1")
  const began = Date.now()
  await tab.click("Streets")
  const rows = await tab.texts(".built li a")
  const took = Date.now() - began
  t.diagnostic(`it took ${took} ms`)
  equal(rows.length, 50)
  equal(rows[0], "Slow 49Par 24, best 261 shout in")
  ok(took < 2000)
})

test("saved games that fill the storage make way for a built street's win and its entry", async t => {
  const tab = await open_tab(t, first_draft("Mine"))
  await tab.run(fill_with_nights)
  await tab.play("2L 2L")
  await tab.visit("/?street=1")
  await tab.click("Streets")
  deepEqual(await tab.texts(".built li a"), ["MinePar 2, best 2"])
})

test("a builder that the browser kept for Back has the draft that was left last", async t => {
  const tab = await open_tab(t, "/?street=2")
  await tab.click("Change this street")
  await tab.until(has_verdict, "Par 2")
  await tab.run(() => { window.is_first_page = true })
  await tab.visit("/?street=5")
  await tab.click("Change this street")
  await sleep(1000)
  await tab.click("Replace")
  await tab.until(has_verdict, "Par 4")
  await tab.run(() => history.go(-2))
  await tab.until(() => window.is_first_page)
  await tab.until(has_verdict, "Par 4")
})
