#!/usr/bin/env node
// Plays the built page in Chromium, and listens to what reaches the speakers. The page tests can't,
// because their clock is simulated and the audio thread's isn't.
import assert from "node:assert/strict"
import { spawn, spawnSync } from "node:child_process"
import { existsSync, mkdtempSync, readFileSync, rmSync, writeFileSync } from "node:fs"
import { createServer } from "node:http"
import { tmpdir } from "node:os"
import { extname, join } from "node:path"
import { setTimeout as sleep } from "node:timers/promises"

const chromium = [process.env.CHROME, process.env.CHROME_PATH, "chromium", "google-chrome"]
  .find(name => name && spawnSync(name, ["--version"]).status === 0)
if (!chromium) {
  writeFileSync(process.env.SKIP_FILE, "Chromium isn't installed.")
  process.exit(0)
}

const types = { ".html": "text/html", ".js": "text/javascript", ".css": "text/css" }
const server = createServer((request, response) => {
  const path = new URL(request.url, "http://localhost").pathname
  const file = join(process.env.SITE, path === "/" ? "index.html" : path)
  if (!existsSync(file)) return response.writeHead(404).end()
  response.writeHead(200, { "content-type": types[extname(file)] ?? "text/plain" })
  response.end(readFileSync(file))
}).listen(0, "127.0.0.1")

const profile = mkdtempSync(join(tmpdir(), "bowls-"))
const flags = ["--headless", "--no-sandbox", "--mute-audio", "--remote-debugging-pipe"]
const browser = spawn(chromium, [...flags, `--user-data-dir=${profile}`], {
  stdio: ["ignore", "ignore", "pipe", "pipe", "pipe"],
  timeout: 100_000,
})

// Chromium's helpers outlive it and go on writing to the profile. They share its error stream, so
// that closes only when the last of them has gone.
const closed = new Promise(resolve => browser.stderr.resume().once("close", resolve))

// Chromium's protocol is JSON messages, each of which ends with a zero byte.
const replies = new Map()
let unread = "", sessionId
browser.stdio[4].on("data", chunk => {
  const messages = (unread + chunk).split("\0")
  unread = messages.pop()
  for (const message of messages.map(text => JSON.parse(text))) replies.get(message.id)?.(message)
})

async function send(method, params = {}) {
  const id = replies.size + 1
  browser.stdio[3].write(JSON.stringify({ id, method, params, sessionId }) + "\0")
  const { result, error } = await new Promise(resolve => replies.set(id, resolve))
  assert.equal(error, undefined)
  return result
}

async function inPage(expression) {
  return (await send("Runtime.evaluate", { expression, returnByValue: true })).result.value
}

// This runs in the page, and taps whatever is connected to the speakers.
function tapSpeakers() {
  const connect = AudioNode.prototype.connect
  let ear
  AudioNode.prototype.connect = function (to, ...rest) {
    if (to instanceof AudioDestinationNode) {
      ear ??= new AnalyserNode(this.context, { fftSize: 32768, smoothingTimeConstant: 0 })
      connect.call(this, ear)
    }
    return connect.call(this, to, ...rest)
  }
  // The tones that are within 12 dB of the loudest, which comes first.
  window.tonesHeard = () => {
    if (!ear) return []
    const decibels = new Float32Array(ear.frequencyBinCount)
    ear.getFloatFrequencyData(decibels)
    const loudest = Math.max(...decibels)
    if (loudest < -60) return []
    const isPeak = at => decibels[at] > decibels[at - 1] && decibels[at] >= decibels[at + 1]
    return [...decibels.keys()]
      .filter(at => isPeak(at) && decibels[at] > loudest - 12)
      .sort((a, b) => decibels[b] - decibels[a])
      .map(at => at * ear.context.sampleRate / ear.fftSize)
  }
}

async function tapMiddleBowl() {
  const box = await inPage(`document.getElementById("tray").getBoundingClientRect().toJSON()`)
  const at = { x: box.x + box.width / 2, y: box.y + box.height / 2, button: "left", clickCount: 1 }
  await send("Input.dispatchMouseEvent", { type: "mousePressed", ...at })
  await send("Input.dispatchMouseEvent", { type: "mouseReleased", ...at })
}

const loudestIsIn = (low, high) => ([loudest]) => low <= loudest && loudest <= high

// The bowl's note is just these tones. Its higher partials begin well over an octave up.
const noteIs = (...wanted) => tones => {
  const note = tones.filter(hertz => hertz < 2 * wanted[0]).sort((a, b) => a - b)
  return note.length === wanted.length && note.every((hertz, i) => Math.abs(hertz - wanted[i]) < 1.5)
}

async function expectToHear(what, isRight, play = tapMiddleBowl) {
  const heard = []
  for (let tries = 0; tries < 20; tries++) {
    await play()
    await sleep(1000)
    heard.push(await inPage("tonesHeard()"))
    if (heard.length > 1 && heard.slice(-2).every(isRight)) {
      return console.log(`${what}: ${inHertz(heard.at(-1))}`)
    }
  }
  assert.fail(`${what} wasn't heard, but only:\n${heard.map(inHertz).join("\n")}`)
}

// This strikes nothing, so only a note that's still ringing can be heard.
async function expectToSagBelow(what, high) {
  for (let tries = 0; tries < 50; tries++) {
    await sleep(200)
    const [loudest] = await inPage("tonesHeard()")
    if (loudest < high) return console.log(`${what}: ${inHertz([loudest])}`)
  }
  assert.fail(`${what} never fell below ${high} Hz`)
}

const inHertz = tones => `${tones.map(hertz => hertz.toFixed(1)).join(", ")} Hz`

async function open(address) {
  await inPage("window.isStale = true")
  await send("Page.navigate", { url: `http://127.0.0.1:${server.address().port}${address}` })
  while (!await inPage(`!window.isStale && document.getElementById("tray") !== null`)) {
    await sleep(100)
  }
}

const leftArrow = type => send("Input.dispatchKeyEvent", { type, key: "ArrowLeft", code: "ArrowLeft" })
const pressK = () => send("Input.dispatchKeyEvent", { type: "keyDown", key: "k", code: "KeyK" })

try {
  const { targetId } = await send("Target.createTarget", { url: "about:blank" })
  sessionId = (await send("Target.attachToTarget", { targetId, flatten: true })).sessionId
  await send("Page.enable")
  await send("Emulation.setDeviceMetricsOverride", {
    width: 1100, height: 700, deviceScaleFactor: 1, mobile: false,
  })
  await send("Page.addScriptToEvaluateOnNewDocument", { source: `(${tapSpeakers})()` })

  await open("/")
  await expectToHear("A3 on a level tray", loudestIsIn(218.5, 221.5))

  // A lean of 0.22 takes this bowl's tones 102 and 140 cents lower, to 207 and 203 Hz.
  await leftArrow("keyDown")
  await expectToHear("A3 on a tilted tray", loudestIsIn(201.5, 210))
  await leftArrow("keyUp")

  // Those two are too close to tell apart, so this is the smallest bowl, a quarter full. It lies a
  // semitone below C6, and the same lean takes its tones 160.0 and 177.5 cents below.
  await open("/?tray=0.11.0.0.87")
  await expectToHear("B5 as one tone", noteIs(987.8))
  await leftArrow("keyDown")
  await expectToSagBelow("B5 as the tray tilts under it", 975)
  await expectToHear("B5 split in two", noteIs(944.5, 954.1))

  // This is the busiest frame that a loop can have. Only the first of its 400 blows has any force,
  // so the bowl is silent if the speaker drops any of the older ones.
  const layers = `p0000H${"00000".repeat(99)}._` + `p${"00000".repeat(100)}._`.repeat(3)
  await open(`/?tray=0.11.0.0.87~${layers}1000`)
  await pressK()
  await expectToHear("B5 from a full loop, with no hand on it", noteIs(987.8), () => {})
} finally {
  browser.kill()
  await closed
  server.close()
  rmSync(profile, { recursive: true, force: true })
}
