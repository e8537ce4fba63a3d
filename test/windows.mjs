#!/usr/bin/env node
// Tries every screen and dialog in windows of every shape.
import { readFileSync } from "node:fs"
import { test_every_screen } from "./support/screens.mjs"

// layout.tests sweeps these too.
const { widths, heights } =
  JSON.parse(readFileSync(new URL("../site/src/window_sizes.json", import.meta.url)))

test_every_screen(widths.flatMap(width => heights.map(height => [16, width, height])))
