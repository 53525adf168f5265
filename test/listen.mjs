#!/usr/bin/env node
// Plays the built page in Chromium, and listens to what reaches the speakers. The page tests can't,
// because their clock is simulated and the audio thread's isn't.
import assert from "node:assert/strict"
import { setTimeout as sleep } from "node:timers/promises"
import { inPage, inTab, open, resize, send } from "./chromium.mjs"

// This runs in the page, and taps whatever is connected to the speakers.
function tapSpeakers() {
  const connect = AudioNode.prototype.connect
  let ear
  AudioNode.prototype.connect = function (to, ...rest) {
    if (to instanceof AudioDestinationNode) {
      ear ??= new AnalyserNode(this.context, { fftSize: 32768, smoothingTimeConstant: 0 })
      connect.call(this, ear)
    }
    return connect.call(this, to, ...rest)
  }
  // The tones that are within 12 dB of the loudest, which comes first.
  window.tonesHeard = () => {
    if (!ear) return []
    const decibels = new Float32Array(ear.frequencyBinCount)
    ear.getFloatFrequencyData(decibels)
    const loudest = Math.max(...decibels)
    if (loudest < -60) return []
    const isPeak = at => decibels[at] > decibels[at - 1] && decibels[at] >= decibels[at + 1]
    return [...decibels.keys()]
      .filter(at => isPeak(at) && decibels[at] > loudest - 12)
      .sort((a, b) => decibels[b] - decibels[a])
      .map(at => at * ear.context.sampleRate / ear.fftSize)
  }
}

async function tapMiddleBowl() {
  const box = await inPage(`document.getElementById("tray").getBoundingClientRect().toJSON()`)
  const at = { x: box.x + box.width / 2, y: box.y + box.height / 2, button: "left", clickCount: 1 }
  await send("Input.dispatchMouseEvent", { type: "mousePressed", ...at })
  await send("Input.dispatchMouseEvent", { type: "mouseReleased", ...at })
}

const loudestIsIn = (low, high) => ([loudest]) => low <= loudest && loudest <= high

// The bowl's note is just these tones. Its higher partials begin well over an octave up.
const noteIs = (...wanted) => tones => {
  const note = tones.filter(hertz => hertz < 2 * wanted[0]).sort((a, b) => a - b)
  return note.length === wanted.length && note.every((hertz, i) => Math.abs(hertz - wanted[i]) < 1.5)
}

async function expectToHear(what, isRight, play = tapMiddleBowl) {
  const heard = []
  for (let tries = 0; tries < 20; tries++) {
    await play()
    await sleep(1000)
    heard.push(await inPage("tonesHeard()"))
    if (heard.length > 1 && heard.slice(-2).every(isRight)) {
      return console.log(`${what}: ${inHertz(heard.at(-1))}`)
    }
  }
  assert.fail(`${what} wasn't heard, but only:\n${heard.map(inHertz).join("\n")}`)
}

// This strikes nothing, so only a note that's still ringing can be heard.
async function expectToSagBelow(what, high) {
  for (let tries = 0; tries < 50; tries++) {
    await sleep(200)
    const [loudest] = await inPage("tonesHeard()")
    if (loudest < high) return console.log(`${what}: ${inHertz([loudest])}`)
  }
  assert.fail(`${what} never fell below ${high} Hz`)
}

const inHertz = tones => `${tones.map(hertz => hertz.toFixed(1)).join(", ")} Hz`

const leftArrow = type => send("Input.dispatchKeyEvent", { type, key: "ArrowLeft", code: "ArrowLeft" })
const pressK = () => send("Input.dispatchKeyEvent", { type: "keyDown", key: "k", code: "KeyK" })

await inTab(tapSpeakers, async () => {
  await resize(1100, 700)
  await open("/")
  await expectToHear("A3 on a level tray", loudestIsIn(218.5, 221.5))

  // A lean of 0.22 takes this bowl's tones 102 and 140 cents lower, to 207 and 203 Hz.
  await leftArrow("keyDown")
  await expectToHear("A3 on a tilted tray", loudestIsIn(201.5, 210))
  await leftArrow("keyUp")

  // Those two are too close to tell apart, so this is the smallest bowl, a quarter full. It lies a
  // semitone below C6, and the same lean takes its tones 160.0 and 177.5 cents below.
  await open("/?tray=0.11.0.0.87")
  await expectToHear("B5 as one tone", noteIs(987.8))
  await leftArrow("keyDown")
  await expectToSagBelow("B5 as the tray tilts under it", 975)
  await expectToHear("B5 split in two", noteIs(944.5, 954.1))

  // This is the busiest frame that a loop can have. Only the first of its 400 blows has any force,
  // so the bowl is silent if the speaker drops any of the older ones.
  const layers = `p0000H${"00000".repeat(99)}._` + `p${"00000".repeat(100)}._`.repeat(3)
  await open(`/?tray=0.11.0.0.87~${layers}1000`)
  await pressK()
  await expectToHear("B5 from a full loop, with no hand on it", noteIs(987.8), () => {})
})
