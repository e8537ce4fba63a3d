#!/usr/bin/env node
// Tries every screen and dialog in windows of every shape.
import { deepEqual, ok } from "node:assert/strict"
import { test } from "node:test"
import { test_every_screen } from "./support/screens.mjs"
import { changes_of, heights, widths } from "./support/sizes.mjs"

test("the sizes take in both sides of each change of layout", () => {
  // No window is under 320 wide. larger_text.mjs reaches the layout for that.
  for (const [side, sizes] of [["width", [319, ...widths]], ["height", heights]]) {
    const wanted = changes_of(side).flatMap(rems => [rems * 16 - 1, rems * 16])
    ok(wanted.length > 0)
    deepEqual(wanted.filter(size => !sizes.includes(size)), [])
  }
})

test_every_screen(widths.flatMap(width => heights.map(height => [16, width, height])))
