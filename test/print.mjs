#!/usr/bin/env node
// A page test can't tell that the browser was asked to print.
import { equal } from "node:assert/strict"
import { check, finish, laptop } from "./support/chromium.mjs"

await check("Print asks the browser to print once, and leaves its dialog open", laptop, async tab => {
  await tab.run(() => {
    window.timesAsked = 0
    window.print = () => window.timesAsked++
  })
  await tab.goOn(20)
  await tab.click("Print the ring")
  equal(await tab.run(() => window.timesAsked), 0)
  await tab.click("Print")
  equal(await tab.run(() => window.timesAsked), 1)
  equal(await tab.run(() => document.querySelector("dialog[open]")?.ariaLabel), "Make the ring")
})

await finish()
