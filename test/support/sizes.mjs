// The sizes of window to try.
import { readFileSync } from "node:fs"

const read = path => readFileSync(new URL(`../../site/${path}`, import.meta.url), "utf8")

// These are in pixels, and layout.tests sweeps them too.
export const { widths, heights } = JSON.parse(read("src/window_sizes.json"))

// Each "width" or "height" at which layout.css changes the layout, in rems from the least.
export function changes_of(side) {
  const queries = read("layout.css").matchAll(new RegExp(`\\(${side} [<>]=? ([\\d.]+)rem\\)`, "g"))
  return [...new Set([...queries].map(query => Number(query[1])))].sort((a, b) => a - b)
}
