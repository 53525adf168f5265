#!/usr/bin/env node
// Plays the built page in a browser that has no Web Audio, and refuses the clipboard. The page tests
// can't take either away.
import assert from "node:assert/strict"
import { setTimeout as sleep } from "node:timers/promises"
import { inPage, inTab, open, send } from "./chromium.mjs"

// This runs in the page.
function takeBothAway() {
  delete window.AudioContext
  navigator.clipboard.write = navigator.clipboard.writeText =
    () => Promise.reject(new DOMException("Refused", "NotAllowedError"))
  document.execCommand = () => false
}

const texts = selector =>
  inPage(`[...document.querySelectorAll("${selector}")].map(element => element.textContent)`)

await inTab(takeBothAway, async () => {
  await open("/?tray=0.15.0.0.221")
  await send("Input.dispatchKeyEvent", { type: "keyDown", key: "1", code: "Digit1" })
  assert.deepEqual(await texts(".ringing strong"), ["B4"])
  assert.deepEqual(await texts(".stage .hint"), [
    "This browser can’t make the sound here. It needs Web Audio, and an https address.",
  ])

  // Any other notice would have gone by then. The × is the button that closes it.
  await inPage(`document.querySelector('[aria-label="Copy a link to this tray"]').click()`)
  await sleep(15_000)
  const link = `${await inPage("location.origin")}/?tray=0.15.0.0.221`
  assert.deepEqual(await texts(".toast"), [`Copy this link to share your tray: ${link}×`])
})
