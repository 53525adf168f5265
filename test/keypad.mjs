#!/usr/bin/env node
// Plays the built page from the keypad. The page tests can't, because their keyboard has no Num
// Lock. Nor has Chromium's driver, so these events are made in the page.
import assert from "node:assert/strict"
import { setTimeout as sleep } from "node:timers/promises"
import { inPage, inTab, open } from "./chromium.mjs"

const sendKey = (type, key) => inPage(`document.querySelector("main").dispatchEvent(
  new KeyboardEvent("${type}", { ...${JSON.stringify(key)}, bubbles: true, cancelable: true }))`)

async function hold(key, milliseconds) {
  await sendKey("keydown", key)
  await sleep(milliseconds)
  await sendKey("keyup", key)
}

// Records a second of the keypad's 4 on a first visit, and gives the text of the loop that's saved.
async function recordFour(reported) {
  await open("/")
  await hold({ key: "l", code: "KeyL" }, 0)
  await hold({ code: "Numpad4", ...reported }, 1000)
  await hold({ key: "l", code: "KeyL" }, 0)
  return JSON.parse(await inPage("localStorage.tray")).split("~")[1]
}

await inTab(() => localStorage.clear(), async () => {
  // With Shift held, some systems report it and others don't. "3H" is a blow on bowl 4.
  for (const [key, shiftKey] of [["4", false], ["ArrowLeft", true], ["ArrowLeft", false]]) {
    assert.match(await recordFour({ key, shiftKey, modifierNumLock: true }), /^p0003H\._\d+$/)
  }

  // "0S" is 28 steps to the left.
  assert.match(await recordFour({ key: "ArrowLeft" }), /^p\.(0S)+_\d+$/)
})
