#!/usr/bin/env node
// A touch that stops the page from gliding does nothing else.
import { equal, notEqual } from "node:assert/strict"
import { setTimeout as sleep } from "node:timers/promises"
import { check, finish, key, phone, tap, touch } from "./support/chromium.mjs"

const lifted = 88

function flick(distance) {
  return [
    touch(0, "touchStart", [340, 300]),
    ...[1, 2, 3, 4, 5].map(step => touch(step * 16, "touchMove", [340, 300 + distance * step / 5])),
    touch(lifted, "touchEnd"),
  ]
}

for (const [x, rate] of [[345, 1], [30, 1], [345, 6]]) {
  await check(`a touch at (${x}, 120) only stops the glide, slowed ${rate} times`, phone, async tab => {
    await tab.goOn(9)
    await tab.scrollBy(520)
    await tab.slow(rate)
    await tab.perform([...flick(250), ...tap(lifted + 60, [x, 120])])
    notEqual(await tab.run(() => scrollY), 520)
    equal(await tab.shows(), "Lap 1, panel 10 of 10: Go on, then.")
    equal(await tab.run(() => JSON.parse(localStorage.tale).beat), 9)

    await tab.scrollBy(-520)
    await sleep(1000)
    await tab.perform(tap(0, [345, 120]))
    equal(await tab.shows(), "Lap 2, panel 1 of 10: I’ve packed my things.")
  })
}

// The ring is still turning, so the page hears of the flick late, and gets no pointercancel.
await check("a touch only stops the glide of a page that's busy", phone, async tab => {
  await tab.goOn(8)
  await tab.scrollBy(180)
  await tab.slow(10)
  await tab.perform([...key(0, "ArrowRight"), ...flick(60), ...tap(lifted + 300, [345, 70])])
  equal(await tab.shows(), "Lap 1, panel 10 of 10: Go on, then.")
})

await finish()
