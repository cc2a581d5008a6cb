// Drives the built page in Chromium, whose own font settings a page test can't change.
import { spawn } from "node:child_process"
import { mkdtempSync, readFileSync, rmSync } from "node:fs"
import { createServer } from "node:http"
import { tmpdir } from "node:os"
import { extname, join } from "node:path"
import { setTimeout as sleep } from "node:timers/promises"

const types = { ".html": "text/html", ".css": "text/css", ".js": "text/javascript" }

async function serve(site) {
  const server = createServer((request, response) => {
    const path = new URL(request.url, "http://site").pathname.replace(/\/$/, "/index.html")
    try {
      const body = readFileSync(join(site, path))
      response.writeHead(200, { "content-type": types[extname(path)] ?? "text/plain" }).end(body)
    } catch {
      response.writeHead(404).end()
    }
  })
  await new Promise(listening => server.listen(0, "127.0.0.1", listening))
  return server
}

// Returns a function that sends one command of Chromium's DevTools protocol, and gives its result.
function connect(chromium) {
  const waiting = new Map()
  let unread = "", lastId = 0
  chromium.stdio[4].setEncoding("utf8").on("data", text => {
    const messages = (unread + text).split("\0")
    unread = messages.pop()
    for (const message of messages.map(text => JSON.parse(text))) waiting.get(message.id)?.(message)
  })
  return (method, params, sessionId) => new Promise((resolve, reject) => {
    waiting.set(++lastId, ({ result, error }) =>
      error ? reject(new Error(`${method}: ${error.message}`)) : resolve(result))
    chromium.stdio[3].write(JSON.stringify({ id: lastId, method, params, sessionId }) + "\0")
  })
}

// This runs in the page, which then gets a frame only when it's given one, five to the second.
function holdFrames() {
  let now = 0, callbacks = []
  window.requestAnimationFrame = callback => callbacks.push(callback)
  window.pass = async seconds => {
    for (let frame = 0; frame < Math.round(seconds * 5); frame++) {
      now += 200
      for (const callback of callbacks.splice(0)) callback(now)
      await new Promise(resolve => setTimeout(resolve))
    }
  }
}

class Tab {
  constructor(send) { this.send = send }

  // Calls a function in the page.
  async run(f, ...args) {
    const expression = `(${f})(...${JSON.stringify(args)})`
    const { result, exceptionDetails } =
      await this.send("Runtime.evaluate", { expression, awaitPromise: true, returnByValue: true })
    if (exceptionDetails) throw new Error(exceptionDetails.exception.description)
    return result.value
  }

  async setScreen({ width, height, fontSize = 16 }) {
    await this.send("Emulation.setDeviceMetricsOverride",
      { width, height, deviceScaleFactor: 1, mobile: true })
    await this.send("Page.setFontSizes", { fontSizes: { standard: fontSize } })
  }

  // Where each match is, in pixels from the window's top left corner.
  boxes(selector) {
    return this.run(selector => [...document.querySelectorAll(selector)].map(element => {
      const { x, y, width, height } = element.getBoundingClientRect()
      return { x, y, width, height }
    }), selector)
  }

  texts(selector) {
    return this.run(
      selector => [...document.querySelectorAll(selector)].map(element => element.innerText.trim()),
      selector)
  }

  // Waits for a match to appear, while the game's clock stands still.
  async waitFor(selector) {
    while ((await this.boxes(selector)).length == 0) await sleep(10)
  }

  wait(seconds) { return this.run(seconds => pass(seconds), seconds) }

  key(type, code) { return this.send("Input.dispatchKeyEvent", { type, code, key: code }) }

  // Drags the mouse between two points of the window, with its "left" or its "right" button held.
  async drag(from, to, button) {
    const steps = [["mousePressed", from], ["mouseMoved", to], ["mouseReleased", to]]
    for (const [type, place] of steps) {
      await this.send("Input.dispatchMouseEvent", { type, ...place, button, clickCount: 1 })
    }
  }

  // Scrolls to the element if it has to, and taps it that share of the way down.
  async tap(selector, share = 0.5) {
    await this.run(
      selector => document.querySelector(selector).scrollIntoView({ block: "nearest" }), selector)
    const [{ x, y, width, height }] = await this.boxes(selector)
    const touchPoints = [{ x: x + width / 2, y: y + height * share }]
    await this.send("Input.dispatchTouchEvent", { type: "touchStart", touchPoints })
    await this.send("Input.dispatchTouchEvent", { type: "touchEnd", touchPoints: [] })
  }
}

// Gives `use` a function that opens an address of the site in a new tab, on a touch screen.
export async function withChromium(use) {
  const server = await serve(process.env.SITE)
  const profile = mkdtempSync(join(tmpdir(), "pigeons-"))
  const flags = ["--headless", "--remote-debugging-pipe", `--user-data-dir=${profile}`]
  if (process.env.STET_NO_BROWSER_SANDBOX) flags.push("--no-sandbox")
  const chromium = spawn(process.env.CHROME ?? process.env.CHROME_PATH ?? "chromium", flags,
    { stdio: ["ignore", "ignore", "ignore", "pipe", "pipe"] })
  const exited = new Promise(resolve => chromium.on("close", resolve))
  const send = connect(chromium)

  // Chromium goes when this process does, since its pipe is then closed.
  setTimeout(() => { throw new Error("Chromium or the page has hung") }, 300_000).unref()

  async function open(address, { serif = "Liberation Serif", ...screen }) {
    const { targetId } = await send("Target.createTarget", { url: "about:blank" })
    const { sessionId } = await send("Target.attachToTarget", { targetId, flatten: true })
    const tab = new Tab((method, params) => send(method, params, sessionId))
    await tab.send("Page.enable")
    await tab.send("Page.addScriptToEvaluateOnNewDocument", { source: `(${holdFrames})()` })
    await tab.send("Page.setFontFamilies", { fontFamilies: { serif } })
    await tab.send("Emulation.setTouchEmulationEnabled", { enabled: true, maxTouchPoints: 5 })
    await tab.setScreen(screen)
    await tab.send("Page.navigate", { url: `http://127.0.0.1:${server.address().port}${address}` })
    await tab.waitFor("#sky")
    return tab
  }

  try {
    await send("Browser.setDownloadBehavior", { behavior: "deny" })
    await use(open)
  } finally {
    send("Browser.close")
    await exited
    server.close()
    rmSync(profile, { recursive: true, force: true })
  }
}
