// Drives the built site in Chromium, in real time. A page test can't make the page glide, or send a
// press while the page is still busy with the one before.
import { spawn } from "node:child_process"
import { once } from "node:events"
import { existsSync, mkdtempSync, readFileSync, rmSync } from "node:fs"
import { createServer } from "node:http"
import { tmpdir } from "node:os"
import { extname, join } from "node:path"
import { setTimeout as sleep } from "node:timers/promises"

export const phone = { width: 390, height: 664, mobile: true }
export const laptop = { width: 1280, height: 800 }

const types = { ".html": "text/html", ".js": "text/javascript", ".css": "text/css" }
const server = createServer((request, response) => {
  const path = new URL(request.url, "http://site").pathname
  const file = join(process.env.SITE, path === "/" ? "index.html" : path)
  if (!existsSync(file)) return response.writeHead(404).end()
  response.writeHead(200, { "content-type": types[extname(file)] ?? "" }).end(readFileSync(file))
}).listen(0, "127.0.0.1")
await once(server, "listening")

const profile = mkdtempSync(join(tmpdir(), "quarrel-"))
const chromium = spawn(
  process.env.CHROME_PATH ?? "chromium",
  ["--headless", "--no-sandbox", "--remote-debugging-pipe", `--user-data-dir=${profile}`],
  { stdio: ["ignore", "ignore", "ignore", "pipe", "pipe"] },
)

const waiting = new Map()
let sent = 0
let unread = ""
chromium.stdio[4].setEncoding("utf8").on("data", text => {
  const messages = (unread + text).split("\0")
  unread = messages.pop()
  for (const reply of messages.map(JSON.parse)) waiting.get(reply.id)?.(reply)
})

async function send(method, params = {}, sessionId) {
  const id = ++sent
  chromium.stdio[3].write(JSON.stringify({ id, method, params, sessionId }) + "\0")
  const reply = await new Promise(resolve => waiting.set(id, resolve))
  if (reply.error) throw new Error(`${method}: ${reply.error.message}`)
  return reply.result
}

class Tab {
  constructor(session) { this.send = (method, params) => send(method, params, session) }

  async run(code, ...values) {
    const expression = `(${code})(...${JSON.stringify(values)})`
    const reply = await this.send("Runtime.evaluate", { expression, awaitPromise: true, returnByValue: true })
    if (reply.exceptionDetails) throw new Error(reply.exceptionDetails.exception.description)
    return reply.result.value
  }

  // Waits until the ring and the page have stood still for ten frames.
  settle() {
    return this.run(async () => {
      for (let still = 0, last; still < 10; still++) {
        await new Promise(requestAnimationFrame)
        const isReady = document.querySelector(".front, .doorstep")
        if (!isReady || scrollY !== last) still = 0
        last = scrollY
      }
    })
  }

  async visit(path) {
    await this.send("Page.navigate", { url: `http://127.0.0.1:${server.address().port}${path}` })
    await this.settle()
  }

  slow(rate) { return this.send("Emulation.setCPUThrottlingRate", { rate }) }

  async goOn(times) {
    await this.perform(Array.from({ length: times }, () => key(0, "ArrowRight")).flat())
  }

  async scrollBy(pixels) {
    await this.run(pixels => scrollBy(0, pixels), pixels)
    await this.settle()
  }

  // The middle of the last button that shows these words, or is named by them.
  middleOf(words) {
    return this.run(words => {
      const box = [...document.querySelectorAll("button")]
        .findLast(button => button.textContent.includes(words) || button.ariaLabel === words)
        .getBoundingClientRect()
      return [box.x + box.width / 2, box.y + box.height / 2]
    }, words)
  }

  async click(words) { await this.perform(click(0, await this.middleOf(words))) }

  // Each event is [milliseconds, method, parameters]. It's sent on time without waiting for the
  // page, and says when it was made, so a busy machine doesn't change the gaps.
  async perform(events) {
    const start = Date.now()
    await Promise.all(events.map(async ([at, method, params]) => {
      await sleep(at)
      await this.send(method, { ...params, timestamp: (start + at) / 1000 })
    }))
    await this.settle()
  }

  place() { return this.run(() => document.querySelector(".place").textContent) }

  // The place, or the laps of a closed ring, and then the line that's picked.
  shows() {
    return this.run(() => [...document.querySelectorAll(".place, .laps, .choice[aria-pressed=true] .words")]
      .map(element => element.textContent).join(": "))
  }
}

export function key(at, key) {
  return ["keyDown", "keyUp"].map(type => [at, "Input.dispatchKeyEvent", { type, key, code: key }])
}

export function touch(at, type, [x, y] = []) {
  return [at, "Input.dispatchTouchEvent", { type, touchPoints: x === undefined ? [] : [{ x, y }] }]
}

export function tap(at, spot) { return [touch(at, "touchStart", spot), touch(at + 40, "touchEnd")] }

export function mouse(at, type, [x, y], clickCount, pointerType = "mouse") {
  return [at, "Input.dispatchMouseEvent", { type, x, y, button: "left", clickCount, pointerType }]
}

// A single press, by the "mouse" or a "pen".
export function click(at, spot, pointerType) {
  return [mouse(at, "mousePressed", spot, 1, pointerType), mouse(at + 40, "mouseReleased", spot, 1, pointerType)]
}

// Runs a case on a new tale, in a browser context of its own.
export async function check(title, screen, steps) {
  const { browserContextId } = await send("Target.createBrowserContext")
  const { targetId } = await send("Target.createTarget", { url: "about:blank", browserContextId })
  const tab = new Tab((await send("Target.attachToTarget", { targetId, flatten: true })).sessionId)
  await tab.send("Emulation.setDeviceMetricsOverride", { deviceScaleFactor: 1, mobile: false, ...screen })
  await tab.send("Emulation.setTouchEmulationEnabled", { enabled: screen.mobile === true })
  try {
    await tab.visit("/")
    await steps(tab)
    console.log(`ok      ${title}`)
  } catch (error) {
    console.log(`FAILED  ${title}\n${error.message}`)
    process.exitCode = 1
  }
  await send("Target.disposeBrowserContext", { browserContextId })
}

export async function finish() {
  send("Browser.close")
  await once(chromium, "exit")
  server.close()
  rmSync(profile, { recursive: true, force: true, maxRetries: 5 })
}
