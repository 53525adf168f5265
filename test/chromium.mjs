// Serves the built site, and drives it in Chromium, for the scripts beside this.
import assert from "node:assert/strict"
import { spawn, spawnSync } from "node:child_process"
import { existsSync, mkdtempSync, readFileSync, rmSync, writeFileSync } from "node:fs"
import { createServer } from "node:http"
import { tmpdir } from "node:os"
import { extname, join } from "node:path"
import { setTimeout as sleep } from "node:timers/promises"

const chromium = [process.env.CHROME, process.env.CHROME_PATH, "chromium", "google-chrome"]
  .find(name => name && spawnSync(name, ["--version"]).status === 0)
if (!chromium) {
  writeFileSync(process.env.SKIP_FILE, "Chromium isn't installed.")
  process.exit(0)
}

const types = { ".html": "text/html", ".js": "text/javascript", ".css": "text/css" }
const server = createServer((request, response) => {
  const path = new URL(request.url, "http://localhost").pathname
  const file = join(process.env.SITE, path === "/" ? "index.html" : path)
  if (!existsSync(file)) return response.writeHead(404).end()
  response.writeHead(200, { "content-type": types[extname(file)] ?? "text/plain" })
  response.end(readFileSync(file))
}).listen(0, "127.0.0.1")

const profile = mkdtempSync(join(tmpdir(), "bowls-"))
const flags = ["--headless", "--no-sandbox", "--mute-audio", "--remote-debugging-pipe"]
const browser = spawn(chromium, [...flags, `--user-data-dir=${profile}`], {
  stdio: ["ignore", "ignore", "pipe", "pipe", "pipe"],
  timeout: 100_000,
})

// Chromium's helpers outlive it and go on writing to the profile. They share its error stream, so
// that closes only when the last of them has gone.
const closed = new Promise(resolve => browser.stderr.resume().once("close", resolve))

// Chromium's protocol is JSON messages, each of which ends with a zero byte.
const replies = new Map()
let unread = "", sessionId
browser.stdio[4].on("data", chunk => {
  const messages = (unread + chunk).split("\0")
  unread = messages.pop()
  for (const message of messages.map(text => JSON.parse(text))) replies.get(message.id)?.(message)
})

export async function send(method, params = {}) {
  const id = replies.size + 1
  browser.stdio[3].write(JSON.stringify({ id, method, params, sessionId }) + "\0")
  const { result, error } = await new Promise(resolve => replies.set(id, resolve))
  assert.equal(error, undefined)
  return result
}

export async function inPage(expression) {
  return (await send("Runtime.evaluate", { expression, returnByValue: true })).result.value
}

export async function open(address) {
  await inPage("window.isStale = true")
  await send("Page.navigate", { url: `http://127.0.0.1:${server.address().port}${address}` })
  while (!await inPage(`!window.isStale && document.getElementById("tray") !== null`)) {
    await sleep(100)
  }
}

export const resize = (width, height) =>
  send("Emulation.setDeviceMetricsOverride", { width, height, deviceScaleFactor: 1, mobile: false })

// Takes the steps in a tab whose pages each run `spy` first, and then closes the browser.
export async function inTab(spy, steps) {
  try {
    const { targetId } = await send("Target.createTarget", { url: "about:blank" })
    sessionId = (await send("Target.attachToTarget", { targetId, flatten: true })).sessionId
    await send("Page.enable")
    await send("Page.addScriptToEvaluateOnNewDocument", { source: `(${spy})()` })
    await steps()
  } finally {
    browser.kill()
    await closed
    server.close()
    rmSync(profile, { recursive: true, force: true })
  }
}
