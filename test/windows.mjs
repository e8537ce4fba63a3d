#!/usr/bin/env node
// Tries every screen and dialog in windows of every shape.
import { test_every_screen } from "./support/screens.mjs"

// These take in both sides of each size at which the layout changes.
const widths = [320, 360, 412, 480, 567, 568, 640, 799, 800, 1280]
const heights = [256, 300, 320, 340, 400, 511, 512, 568, 639, 640, 900]

test_every_screen(widths.flatMap(width => heights.map(height => [16, width, height])))
