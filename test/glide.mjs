#!/usr/bin/env node
// A touch that stops the page from gliding does nothing else.
import { equal, notEqual } from "node:assert/strict"
import { setTimeout as sleep } from "node:timers/promises"
import { check, finish, phone, tap, touch } from "./support/chromium.mjs"

const lifted = 88
const flick = [
  touch(0, "touchStart", [340, 300]),
  ...[1, 2, 3, 4, 5].map(step => touch(step * 16, "touchMove", [340, 300 + step * 50])),
  touch(lifted, "touchEnd"),
]

for (const [x, rate] of [[345, 1], [30, 1], [345, 6]]) {
  await check(`a touch at (${x}, 120) only stops the glide, slowed ${rate} times`, phone, async tab => {
    await tab.goOn(9)
    await tab.scrollBy(520)
    await tab.slow(rate)
    await tab.perform([...flick, ...tap(lifted + 60, [x, 120])])
    notEqual(await tab.run(() => scrollY), 520)
    equal(await tab.shows(), "Lap 1, panel 10 of 10: Go on, then.")
    equal(await tab.run(() => JSON.parse(localStorage.tale).beat), 9)

    await tab.scrollBy(-520)
    await sleep(1000)
    await tab.perform(tap(0, [345, 120]))
    equal(await tab.shows(), "Lap 2, panel 1 of 10: I’ve packed my things.")
  })
}

await finish()
