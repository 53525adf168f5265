#!/usr/bin/env node
// Looks at the built page in small windows. The page tests can't, because their browser has no
// scroll bar, and they can't read the lettering on a canvas.
import assert from "node:assert/strict"
import { inPage, inTab, open, resize, send } from "./chromium.mjs"

// This runs in the page.
function addRulers() {
  const { clearRect, fillText } = CanvasRenderingContext2D.prototype
  let names = []
  CanvasRenderingContext2D.prototype.clearRect = function (...area) {
    if (this.canvas.id === "score") names = []
    clearRect.apply(this, area)
  }
  CanvasRenderingContext2D.prototype.fillText = function (text, x, y) {
    const ink = this.measureText(text)
    if (this.canvas.id === "score") names.push({
      text,
      left: x - ink.actualBoundingBoxLeft,
      right: x + ink.actualBoundingBoxRight,
      top: y - ink.actualBoundingBoxAscent,
      bottom: y + ink.actualBoundingBoxDescent,
    })
    fillText.call(this, text, x, y)
  }

  const all = selector => [...document.querySelectorAll(selector)]
  const box = element => element.getBoundingClientRect()
  const isWithin = (inner, outer) => inner.left >= outer.left - 0.5 && inner.right <= outer.right + 0.5
  const overlap = (a, b) => a.left < b.right && b.left < a.right && a.top < b.bottom && b.top < a.bottom

  window.faultsInNames = () => {
    const [frame, canvas] = all(".score, #score").map(box)
    const isShown = name => name.left >= 0 && name.right <= canvas.width
      && name.top >= 0 && name.bottom <= Math.min(canvas.height, frame.height)
    return [
      ...all(".strike strong").map(card => card.textContent)
        .filter(note => !names.some(name => name.text === note && isShown(name)))
        .map(note => `${note} is missing or cut off`),
      ...names.flatMap((name, i) => names.slice(0, i).filter(other => overlap(name, other))
        .map(other => `${name.text} overlaps ${other.text}`)),
    ]
  }

  window.faultsInWidth = () => {
    const { clientWidth, scrollWidth } = document.documentElement
    const fits = part => {
      const panel = part.parentElement.closest(".toast, aside, #loop, li, header, footer")
      return isWithin(box(part), panel ? box(panel) : { left: 0, right: clientWidth })
        && part.scrollWidth <= part.clientWidth
    }
    return [
      ...scrollWidth > clientWidth ? ["the page scrolls sideways"] : [],
      ...all("button, input, .toast").filter(part => part.checkVisibility() && !fits(part))
        .map(part => `${part.ariaLabel ?? part.textContent} doesn't fit`),
    ]
  }
}

// Waits until the page has been laid out and painted.
const settle = () => send("Runtime.evaluate", {
  expression: "new Promise(done => requestAnimationFrame(() => requestAnimationFrame(done)))",
  awaitPromise: true,
})

const faults = []
async function look(ruler, width, height) {
  await resize(width, height)
  await settle()
  for (const fault of await inPage(`${ruler}()`)) faults.push(`${width} by ${height}: ${fault}`)
}

const major = "0.19.0.0.778_1.17.-160.92.643_2.16.-156.-90.464_3.15.0.-175.383_4.13.143.-83.288_5.12.139.80.253"
const spots = ["-150.-150", "-200.-10", "-150.150", "-10.-200", "150.-150", "150.150"]
const smallest = water => spots.map((spot, seat) => `${seat}.11.${spot}.${water(seat)}`).join("_")

// Six bowls are a semitone apart, or on one note, and the seventh is as low as a bowl can go.
const crowded = `${smallest(seat => Math.round(87 * Math.sqrt(seat)))}_6.19.-10.-10.1796`
const doubled = `${smallest(() => 87)}_6.19.-10.-10.1796`
const fourLayers = `${"p0000H._".repeat(4)}1000`

async function removeLayer() {
  await inPage(`document.querySelector('[aria-label="Remove layer 1"]').click()`)
  await settle()
  assert.ok(await inPage(`document.querySelector(".toast") !== null`))
}

await inTab(addRulers, async () => {
  await open(`/?tray=${major}~${fourLayers}`)
  await look("faultsInNames", 800, 380)
  await look("faultsInNames", 667, 375)
  await removeLayer()
  await look("faultsInWidth", 320, 640)
  assert.ok(await inPage("document.documentElement.clientWidth < 320"), "there's a scroll bar")

  // These are each side of every change of layout. Each link also brings the longest notice.
  for (const tray of [crowded, doubled, major]) {
    await open(`/?tray=${tray}~${fourLayers}`)
    for (const width of [320, 335, 350, 390, 639, 640, 700, 999, 1000, 1129, 1130]) {
      for (const height of [320, 420, 800]) await look("faultsInNames", width, height)
      await look("faultsInWidth", width, 480)
    }
  }
})

assert.ok(faults.length === 0, faults.join("\n"))
