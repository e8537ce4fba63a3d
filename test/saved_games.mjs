#!/usr/bin/env node
// Tries saved games on what only a real browser has: pages that it keeps for Back, and a storage
// that fills up.
import { deepEqual, equal, match, ok } from "node:assert/strict"
import { test } from "node:test"
import { open_tab } from "./support/chromium.mjs"
import { first_draft } from "./support/links.mjs"
import { fill_up, fill_with_nights, refuse_storing } from "./support/mishaps.mjs"

const alerts = tab => tab.texts("[role=alert]:not(:empty)")

test("a page that the browser kept for Back has the game that was left last", async t => {
  const tab = await open_tab(t, "/?street=3")
  await tab.play("1R")
  await tab.click("Hint")
  await tab.run(() => { window.first_stage = document.querySelector(".stage") })
  await tab.visit("/?street=3&again")
  await tab.play("4R")
  await tab.run(() => history.back())
  await tab.until(() => window.first_stage && document.querySelector(".hinted") === null)
  deepEqual(await tab.score(), ["2", "3", "1/4"])
  deepEqual(await tab.texts(".advice, .bubble"), ["Pick a window to shout from."])

  // A picture that's drawn afresh has no aerial to turn.
  deepEqual(await tab.run(() => first_stage.isConnected), false)
})

test("saved games that fill the storage make way for a win, as far as it needs", async t => {
  const tab = await open_tab(t, "/?street=1")
  const count_games = () => Object.keys(localStorage).filter(key => key.includes(".game.")).length
  await tab.run(() => localStorage.setItem("another site's", "x".repeat(1000)))
  await tab.run(fill_with_nights)
  const before = await tab.run(count_games)
  await tab.play("2L 2L")
  deepEqual(await alerts(tab), [])
  await tab.visit("/?street=1")
  await tab.click("Streets")
  equal((await tab.texts("li small"))[0], "Par 2, best 2")
  equal(await tab.run(count_games), before - 1)
  equal(await tab.run(() => localStorage.getItem("another site's").length), 1000)
})

test("the oldest night's game is the first to make way, whichever was played first", async t => {
  const addresses = ["/?street=3", "/?night=2027-01-08", "/?night=2027-01-07"]
  const tab = await open_tab(t, "/?street=1")
  for (const address of addresses) {
    await tab.visit(address)
    await tab.click("Hint")
    await tab.click("Left a bit!")
  }

  await tab.visit("/?street=1")
  await tab.run(fill_up, 0)
  await tab.play("2L 2L")
  deepEqual(await alerts(tab), [])
  const shouts = []
  for (const address of addresses) {
    await tab.visit(address)
    shouts.push((await tab.score())[0])
  }

  deepEqual(shouts, ["1", "1", "0"])
  await tab.click("Streets")
  equal((await tab.texts("li small"))[0], "Par 2, best 2")
})

test("games make way in order: the nights', the built streets', and then the twelve's", async t => {
  const order = ["night-2026-12-31", "night-2027-01-08", "player-built-[]", "street-3"]
    .map(puzzle => `left-a-bit.game.${puzzle}`)
  for (const first of [0, 1, 2]) {
    const tab = await open_tab(t, "/?street=1")
    await tab.run(keys => {
      for (const key of keys) localStorage.setItem(key, "x".repeat(40))
    }, order.slice(first).toReversed())

    await tab.run(fill_up, 0)
    await tab.play("2L 2L")
    deepEqual(await tab.run(keys => keys.filter(key => key in localStorage), order), order.slice(first + 1))
  }
})

test("no game makes way for the slot's spare copy of damaged results", async t => {
  const tab = await open_tab(t, "/?street=3")
  await tab.play("1R")
  await tab.visit("/?street=4")
  await tab.play("1L")
  await tab.run(() => localStorage.setItem("left-a-bit.progress", `{"best":{"x":-1}}`))
  await tab.visit("/?street=1")
  await tab.run(fill_up, 0)
  await tab.play("2L 2L")
  deepEqual(await tab.run(() => Object.keys(localStorage).sort()), [
    "left-a-bit.game.street-4", "left-a-bit.progress", "other",
  ])
  deepEqual(await alerts(tab), [])
})

test("a win whose entry in Streets is refused says so once, under the name, until Undo", async t => {
  const tab = await open_tab(t, first_draft())
  await tab.run(refuse_storing, "left-a-bit.listed.")
  await tab.play("2L 2L")
  const warning = "Your changes couldn't be saved on this device."
  deepEqual(await alerts(tab), [warning])
  deepEqual(await tab.texts("header .story [role=alert]"), [warning])
  await tab.click("Undo")
  deepEqual(await alerts(tab), [])
})

test("a game that outgrows the storage gives no warning, and its street opens afresh", async t => {
  const tab = await open_tab(t, "/?street=12")
  await tab.play("2R 1L")
  await tab.run(fill_up, 0)
  await tab.play("4L")
  equal((await tab.score())[0], "3")
  deepEqual(await alerts(tab), [])
  await tab.visit("/?street=12")
  equal((await tab.score())[0], "0")
})

test("a win that won't fit, even in place of the games, leaves them as they were", async t => {
  const tab = await open_tab(t, "/?street=3")
  await tab.play("1R")
  await tab.visit("/?street=4")
  await tab.play("1L")
  await tab.visit(first_draft())
  await tab.run(fill_up, 0)
  await tab.play("2L 2L")
  match((await alerts(tab)).join(), /couldn.t be saved/)
  for (const number of [3, 4]) {
    await tab.visit(`/?street=${number}`)
    equal((await tab.score())[0], "1")
  }
})

// A win may take one write or several, and the room may run out at any of them.
for (const [name, address, results] of [
  ["a built street", first_draft(), `{"best":{"street-2":2}}`],
  ["a street, with unreadable results to put aside", "/?street=1", "?".repeat(250)],
  ["a built street, with unreadable results to put aside", first_draft(), "?".repeat(60)],
]) {
  test(`whatever the room, a win is saved, or costs no game and says so: ${name}`, async t => {
    const game = `{"shouts":[{"window":0,"word":"right"}]}`
    const games = { "left-a-bit.game.street-3": game, "left-a-bit.game.street-5": game }
    const tab = await open_tab(t, address)
    const outcomes = new Set()
    for (let room = 0; room <= 400; room += 40) {
      await tab.run(saved => {
        localStorage.clear()
        Object.assign(localStorage, saved)
      }, { ...games, "left-a-bit.progress": results })

      await tab.visit(`${address}&room=${room}`)
      await tab.run(fill_up, room)
      await tab.play("2L 2L")
      const saved = await tab.run(() => ({ ...localStorage, other: "" }))
      const is_saved = /"(street-1|player-built-.*)":2/.test(saved["left-a-bit.progress"])
        && (address !== first_draft() || Object.keys(saved).some(key => key.includes(".listed.")))
      const where = `with room for ${room}: ${JSON.stringify(saved)}`
      outcomes.add(is_saved)
      ok(is_saved || Object.keys(games).every(key => saved[key] === game), `a game went ${where}`)
      equal(/couldn.t be saved/.test(await alerts(tab)), !is_saved, `the notice is wrong ${where}`)
      ok(JSON.stringify(saved).includes(results[0] === "?" ? results : "street-2"), where)
    }

    equal(outcomes.size, 2)
    deepEqual(tab.errors, [])
  })
}

test("the longest game that the storage can hold comes back, and can be played on", async t => {
  const tab = await open_tab(t, "/?street=2")
  await tab.run(() => {
    const there_and_back = [{ window: 1, word: "right" }, { window: 1, word: "left" }]
    const shouts = Array(95_000).fill(there_and_back).flat()
    localStorage.setItem("left-a-bit.game.street-1", JSON.stringify({ shouts }))
  })

  await tab.click("Streets")
  deepEqual(await tab.texts(".shouts-in"), ["190,000 shouts in"])
  await tab.visit("/?street=1")
  await tab.click("Undo")
  deepEqual(await tab.score(), ["189999", "2", "0/3"])
  await tab.click("No. 1")
  const start = Date.now()
  await tab.click("Keep going right!")
  t.diagnostic(`keeping going took ${Date.now() - start} ms`)
  deepEqual(await tab.score(), ["190004", "2", "2/3"])
  await tab.click("Undo")
  await tab.play("2L 2L 2L")
  await tab.until(() => document.querySelectorAll(".result .lit").length === 1)
  deepEqual(tab.errors, [])
})
