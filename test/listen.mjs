#!/usr/bin/env node
// Plays the built page in Chromium, and listens to what reaches the speakers. The page tests can't,
// because their clock is simulated and the audio thread's isn't.
import assert from "node:assert/strict"
import { spawn, spawnSync } from "node:child_process"
import { existsSync, mkdtempSync, readFileSync, rmSync, writeFileSync } from "node:fs"
import { createServer } from "node:http"
import { tmpdir } from "node:os"
import { extname, join } from "node:path"
import { setTimeout as sleep } from "node:timers/promises"

const chromium = [process.env.CHROME, process.env.CHROME_PATH, "chromium", "google-chrome"]
  .find(name => name && spawnSync(name, ["--version"]).status === 0)
if (!chromium) {
  writeFileSync(process.env.SKIP_FILE, "Chromium isn't installed.")
  process.exit(0)
}

const types = { ".html": "text/html", ".js": "text/javascript", ".css": "text/css" }
const server = createServer((request, response) => {
  const path = new URL(request.url, "http://localhost").pathname
  const file = join(process.env.SITE, path === "/" ? "index.html" : path)
  if (!existsSync(file)) return response.writeHead(404).end()
  response.writeHead(200, { "content-type": types[extname(file)] ?? "text/plain" })
  response.end(readFileSync(file))
}).listen(0, "127.0.0.1")

const profile = mkdtempSync(join(tmpdir(), "bowls-"))
const flags = ["--headless", "--no-sandbox", "--mute-audio", "--remote-debugging-pipe"]
const browser = spawn(chromium, [...flags, `--user-data-dir=${profile}`], {
  stdio: ["ignore", "ignore", "pipe", "pipe", "pipe"],
  timeout: 100_000,
})

// Chromium's helpers outlive it and go on writing to the profile. They share its error stream, so
// that closes only when the last of them has gone.
const closed = new Promise(resolve => browser.stderr.resume().once("close", resolve))

// Chromium's protocol is JSON messages, each of which ends with a zero byte.
const replies = new Map()
let unread = "", sessionId
browser.stdio[4].on("data", chunk => {
  const messages = (unread + chunk).split("\0")
  unread = messages.pop()
  for (const message of messages.map(text => JSON.parse(text))) replies.get(message.id)?.(message)
})

async function send(method, params = {}) {
  const id = replies.size + 1
  browser.stdio[3].write(JSON.stringify({ id, method, params, sessionId }) + "\0")
  const { result, error } = await new Promise(resolve => replies.set(id, resolve))
  assert.equal(error, undefined)
  return result
}

async function inPage(expression) {
  return (await send("Runtime.evaluate", { expression, returnByValue: true })).result.value
}

// This runs in the page, and taps whatever is connected to the speakers.
function tapSpeakers() {
  const connect = AudioNode.prototype.connect
  let ear
  AudioNode.prototype.connect = function (to, ...rest) {
    if (to instanceof AudioDestinationNode) {
      ear ??= new AnalyserNode(this.context, { fftSize: 32768, smoothingTimeConstant: 0 })
      connect.call(this, ear)
    }
    return connect.call(this, to, ...rest)
  }
  window.loudestHertz = () => {
    if (!ear) return 0
    const decibels = new Float32Array(ear.frequencyBinCount)
    ear.getFloatFrequencyData(decibels)
    const loudest = Math.max(...decibels)
    return loudest < -60 ? 0 : decibels.indexOf(loudest) * ear.context.sampleRate / ear.fftSize
  }
}

async function tapMiddleBowl() {
  const box = await inPage(`document.getElementById("tray").getBoundingClientRect().toJSON()`)
  const at = { x: box.x + box.width / 2, y: box.y + box.height / 2, button: "left", clickCount: 1 }
  await send("Input.dispatchMouseEvent", { type: "mousePressed", ...at })
  await send("Input.dispatchMouseEvent", { type: "mouseReleased", ...at })
}

async function expectToHear(what, low, high) {
  const heard = []
  for (let tries = 0; tries < 20; tries++) {
    await tapMiddleBowl()
    await sleep(1000)
    heard.push(await inPage("loudestHertz()"))
    if (heard.length > 1 && heard.slice(-2).every(hertz => low <= hertz && hertz <= high)) {
      return console.log(`${what}: ${heard.at(-1).toFixed(1)} Hz`)
    }
  }
  assert.fail(`${what} should be ${low} to ${high} Hz, and was ${heard}`)
}

try {
  const { targetId } = await send("Target.createTarget", { url: "about:blank" })
  sessionId = (await send("Target.attachToTarget", { targetId, flatten: true })).sessionId
  await send("Page.enable")
  await send("Emulation.setDeviceMetricsOverride", {
    width: 1100, height: 700, deviceScaleFactor: 1, mobile: false,
  })
  await send("Page.addScriptToEvaluateOnNewDocument", { source: `(${tapSpeakers})()` })
  await send("Page.navigate", { url: `http://127.0.0.1:${server.address().port}/` })
  while (!await inPage(`document.getElementById("tray") !== null`)) await sleep(100)

  await expectToHear("A3 on a level tray", 218.5, 221.5)

  // A lean of 0.22 takes this bowl's tones 102 and 140 cents lower, to 207 and 203 Hz.
  await send("Input.dispatchKeyEvent", { type: "keyDown", key: "ArrowLeft", code: "ArrowLeft" })
  await expectToHear("A3 on a tilted tray", 201.5, 210)
} finally {
  browser.kill()
  await closed
  server.close()
  rmSync(profile, { recursive: true, force: true })
}
