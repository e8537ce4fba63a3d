#!/usr/bin/env node
// Watches Keep going being acted out, since only a real browser runs the animations.
import { deepEqual, ok } from "node:assert/strict"
import { test } from "node:test"
import { open_tab } from "./support/chromium.mjs"
import { code_of } from "./support/links.mjs"

// Left from No. 1 takes seven notches, and No. 2 relays the last of them to the far end.
const longest = [[10_404, 17_404, 10_404, 10_404, 17_404, 10_404], [10_490_070], []]

async function open_moving(t, address) {
  const tab = await open_tab(t, address)
  await tab.allow_motion()
  return tab
}

// Presses the button, and winds what it sets moving through two seconds, in hundredths. Returns
// how far each aerial has turned at each of them, and when the last animation ends.
function film(label) {
  const rods = [...document.querySelectorAll(".rods")]
  const angles = () => rods.map(it => parseFloat(getComputedStyle(it).rotate))
  const before = angles()
  const button = [...document.querySelectorAll("button")].find(it => it.textContent === label)
  button.click()
  return new Promise(resolve => requestAnimationFrame(() => {
    const end_of = it => it.effect.getComputedTiming().endTime
    const moving = document.querySelector(".stage").getAnimations({ subtree: true })
      .filter(it => end_of(it) < Infinity)
    const end = Math.max(...moving.map(end_of))
    const frames = Array.from({ length: 201 }, (_, frame) => {
      for (const it of moving) {
        it.pause()
        it.currentTime = frame * 10
      }
      return angles().map((angle, roof) => angle - before[roof])
    })

    resolve({ frames, end })
  }))
}

// It never goes back, so it hasn't been past its last notch, and it never jumps.
function goes_round(frames, roof, degrees) {
  const turns = frames.map(frame => frame[roof] * Math.sign(degrees))
  const steps = turns.slice(1).map((turn, at) => turn - turns[at])
  ok(steps.every(step => 0 <= step && step < 10), `No. ${roof + 1} moved by ${steps}`)

  // A notch is drawn on its transmitter's true bearing, which is up to half a notch away.
  ok(Math.abs(turns.at(-1) - Math.abs(degrees)) < 22.5, `No. ${roof + 1} turned ${turns.at(-1)}`)
}

test("an aerial is seen to go the long way round, and not past its picture", async t => {
  const tab = await open_moving(t, "/?street=12")
  await tab.click("No. 5")
  const { frames, end } = await tab.run(film, "Keep going right!")
  goes_round(frames, 4, 270)
  ok(frames.every(frame => frame.every((turn, roof) => roof === 4 || turn === 0)))
  ok(end <= 2000)
})

test("the longest press with the longest relay is over within two seconds", async t => {
  const tab = await open_moving(t, `/?built=${code_of("Longest", longest)}`)
  await tab.click("No. 1")
  const { frames, end } = await tab.run(film, "Keep going left!")
  t.diagnostic(`it took ${end} ms`)
  ok(end <= 2000)
  for (const [roof, count] of [7, 7, 1, 1, 1, 1].entries()) goes_round(frames, roof, -45 * count)

  // Nobody beyond No. 2 moves until it has turned six notches, and all stop before a result is due.
  ok(frames.every(frame => frame[1] < -260 || frame.slice(2).every(turn => turn === 0)))
  deepEqual(frames[120], frames[200])
  deepEqual(await tab.texts(".bubble text"), Array(5).fill("Keep going left!"))
  deepEqual(tab.errors, [])
})

test("the next move is made while the aerials are still going round", async t => {
  const tab = await open_moving(t, "/?street=12")
  await tab.click("No. 5")
  const was_moving = await tab.run(async () => {
    const press = key => document.querySelector("main")
      .dispatchEvent(new KeyboardEvent("keydown", { bubbles: true, ...key }))
    press({ key: "ArrowRight", shiftKey: true })
    await new Promise(requestAnimationFrame)
    const turning = document.querySelector(".house-5 .rods").getAnimations()
    for (const key of ["2", "ArrowLeft"]) press({ key })
    return turning.map(it => it.playState)
  })

  deepEqual(was_moving, ["running"])
  await tab.until(() => document.querySelector(".score dd").textContent === "7")
})

test("the longer words fit their bubble, and it fits the picture at both ends", async t => {
  for (const number of [1, 6]) {
    const tab = await open_tab(t, `/?built=${code_of("Longest", longest)}`)
    await tab.click(`No. ${number}`)
    await tab.click("Keep going right!")
    const edges = await tab.run(() => {
      const [words, bubble] = ["text", "path"]
        .map(part => document.querySelector(`.first-hand ${part}`).getBoundingClientRect())
      const picture = document.querySelector(".stage > svg")
      const at = x => new DOMPoint(x, 0).matrixTransform(picture.getScreenCTM()).x
      const end = at(picture.viewBox.baseVal.width)
      return [at(0), bubble.left, words.left, words.right, bubble.right, end]
    })

    deepEqual(edges, edges.toSorted((a, b) => a - b))
  }
})
