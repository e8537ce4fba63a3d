// Drives the built site in Chromium, for what a page test can't make a browser do.
import { spawn } from "node:child_process"
import { once } from "node:events"
import { mkdtempSync, readFileSync, rmSync } from "node:fs"
import { createServer } from "node:http"
import { tmpdir } from "node:os"
import { extname, join } from "node:path"
import { after } from "node:test"
import { setTimeout as sleep } from "node:timers/promises"

const types = { ".html": "text/html", ".js": "text/javascript", ".css": "text/css" }

const server = createServer((request, response) => {
  const path = new URL(request.url, "http://site").pathname.replace(/\/$/, "/index.html")
  try {
    const body = readFileSync(join(process.env.SITE, path))
    response.writeHead(200, { "content-type": types[extname(path)] ?? "image/svg+xml" }).end(body)
  } catch {
    response.writeHead(404).end()
  }
}).listen(0, "127.0.0.1")
await once(server, "listening")

// Chromium ends by itself when the pipe closes. It has a sandbox whenever stet's own does.
const profile = mkdtempSync(join(tmpdir(), "left-a-bit-"))
const chromium = spawn(
  process.env.CHROME_PATH ?? process.env.CHROME ?? "chromium",
  [
    "--headless",
    "--remote-debugging-pipe",
    "--force-prefers-reduced-motion",
    `--user-data-dir=${profile}`,
    ...process.env.STET_NO_BROWSER_SANDBOX === "1" ? ["--no-sandbox"] : [],
  ],
  { stdio: ["ignore", "ignore", "ignore", "pipe", "pipe"] },
)

const replies = new Map(), errors = new Map()
let unread = "", last_id = 0

chromium.stdio[4].setEncoding("utf8").on("data", chunk => {
  const messages = (unread + chunk).split("\0")
  unread = messages.pop()
  for (const message of messages.map(text => JSON.parse(text))) {
    const { id, method, params, sessionId } = message
    replies.get(id)?.(message)
    if (method === "Runtime.exceptionThrown" || params?.type === "error") {
      errors.get(sessionId).push(params.exceptionDetails ?? params.args)
    }
  }
})

async function send(method, params = {}, sessionId) {
  const id = ++last_id
  chromium.stdio[3].write(JSON.stringify({ id, method, params, sessionId }) + "\0")
  const { result, error } = await new Promise(resolve => replies.set(id, resolve))
  if (error) throw new Error(`${method}: ${error.message}`)
  return result
}

after(async () => {
  await Promise.all([once(chromium, "exit"), send("Browser.close")])
  server.close()
  rmSync(profile, { recursive: true, force: true, maxRetries: 10 })
})

// Opens a tab with nothing saved, until the test ends. `scripts` run in each page as it starts.
export async function open_tab(test, address, ...scripts) {
  const { browserContextId } = await send("Target.createBrowserContext")
  const { targetId } = await send("Target.createTarget", { url: "about:blank", browserContextId })
  const { sessionId } = await send("Target.attachToTarget", { targetId, flatten: true })
  test.after(() => send("Target.disposeBrowserContext", { browserContextId }))
  errors.set(sessionId, [])

  const tab = {
    errors: errors.get(sessionId),

    // Runs a function in the page, as if the player had just clicked.
    async run(code, ...values) {
      const expression = `(${code})(...${JSON.stringify(values)})`
      const options = { expression, awaitPromise: true, returnByValue: true, userGesture: true }
      const { result, exceptionDetails } = await send("Runtime.evaluate", options, sessionId)
      if (exceptionDetails) throw new Error(result.description)
      return result.value
    },

    // A page that's still loading may throw, which counts as not yet.
    async until(code, ...values) {
      for (const deadline = Date.now() + 20_000; Date.now() < deadline; await sleep(20)) {
        if (await tab.run(code, ...values).catch(() => false)) return
      }
      throw new Error(`it never came true that ${code}`)
    },

    async visit(to) {
      const url = `http://127.0.0.1:${server.address().port}${to}`
      await send("Page.navigate", { url }, sessionId)
      await tab.until(() => document.querySelector(".score") !== null)
    },

    click: name => tab.run(name => {
      [...document.querySelectorAll("button, [role=button]")]
        .find(it => (it.ariaLabel ?? it.textContent.trim()) === name)
        .dispatchEvent(new MouseEvent("click", { bubbles: true }))
      return new Promise(resolve => requestAnimationFrame(resolve))
    }, name),

    // `type` is "mousePressed", "mouseMoved" or "mouseReleased", and the button is down throughout.
    mouse: (type, x, y) =>
      send("Input.dispatchMouseEvent", { type, x, y, button: "left", buttons: 1, clickCount: 1 }, sessionId),

    allow_motion: () => send(
      "Emulation.setEmulatedMedia",
      { features: [{ name: "prefers-reduced-motion", value: "no-preference" }] },
      sessionId,
    ),

    resize: (width, height) => send(
      "Emulation.setDeviceMetricsOverride",
      { width, height, deviceScaleFactor: 1, mobile: false },
      sessionId,
    ),

    // This is the browser's own setting, which media queries follow too.
    set_text_size: standard => send("Page.setFontSizes", { fontSizes: { standard } }, sessionId),

    // Makes shouts that are written as in "2L 3R".
    async play(shouts) {
      for (const [door, word] of shouts.split(" ")) {
        await tab.click(`No. ${door}`)
        await tab.click(word === "L" ? "Left a bit!" : "Right a bit!")
      }
    },

    texts: selector => tab.run(
      selector => [...document.querySelectorAll(selector)].map(it => it.textContent),
      selector,
    ),

    // The shouts, the par and the clear screens.
    score: () => tab.texts(".score dd"),
  }

  await send("Page.enable", {}, sessionId)
  await send("Runtime.enable", {}, sessionId)
  const source = scripts.map(script => `(${script})();`).join("")
  await send("Page.addScriptToEvaluateOnNewDocument", { source }, sessionId)
  await tab.visit(address)
  return tab
}
