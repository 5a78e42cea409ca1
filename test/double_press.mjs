#!/usr/bin/env node
// A double press is one press, however late the page answers its first half.
import { equal } from "node:assert/strict"
import { setTimeout as sleep } from "node:timers/promises"
import { check, click, finish, key, laptop, mouse, phone, tap } from "./support/chromium.mjs"

function doubleTap(spot) { return [...tap(0, spot), ...tap(190, spot)] }

async function bringLineTo(tab, words, y) { await tab.scrollBy((await tab.middleOf(words))[1] - y) }

async function press(tab, words) { await tab.perform(tap(0, await tab.middleOf(words))) }

for (const rate of [4, 6]) {
  await check(`a double tap on a line picks no other, slowed ${rate} times`, phone, async tab => {
    await tab.goOn(9)
    await bringLineTo(tab, "Give it here.", 555)
    await tab.slow(rate)
    await tab.perform(doubleTap([115, 555]))
    equal(await tab.shows(), "Lap 1, panel 6 of 10: Give it here.")
    await sleep(1000)
    await tab.perform(tap(0, [115, 555]))
    equal(await tab.shows(), "Lap 1, panel 6 of 10: Take it with you.")
  })
}

await check("a double tap on the last line doesn't close the ring", phone, async tab => {
  await tab.goOn(13)
  await bringLineTo(tab, "Go on, then.", 625)
  await tab.slow(4)
  await tab.perform(doubleTap([145, 625]))
  equal(await tab.shows(), "Lap 2, panel 10 of 10")
  equal(await tab.run(() => localStorage.shelf), undefined)
})

// The ring is still turning, so the page hears both taps land before it answers the first.
await check("a double tap on a line is one press on a page that's busy already", phone, async tab => {
  await tab.goOn(8)
  await bringLineTo(tab, "Give it here.", 555)
  await tab.slow(10)
  await tab.perform([...key(0, "ArrowRight"), ...doubleTap([115, 555])])
  equal(await tab.shows(), "Lap 1, panel 6 of 10: Give it here.")
})

await check("a double tap on Back to my tale picks no line", phone, async tab => {
  await tab.goOn(9)
  await tab.visit("/?ring=2122131332")
  await press(tab, "Read it")
  await tab.slow(6)
  await tab.perform(doubleTap(await tab.middleOf("Back to my tale")))
  equal(await tab.shows(), "Lap 1, panel 10 of 10: Go on, then.")
})

for (const [opener, closer] of [["Shelf", "Close"], ["Start over", "Cancel"]]) {
  await check(`a double tap on ${closer} only closes its dialog`, phone, async tab => {
    await tab.goOn(9)
    await press(tab, opener)
    await tab.slow(6)
    await tab.perform([...tap(0, await tab.middleOf(closer)), ...tap(190, [345, 120])])
    equal(await tab.shows(), "Lap 1, panel 10 of 10: Go on, then.")
    equal(await tab.run(() => document.querySelector("dialog[open]")), null)
  })
}

for (const [clickCount, shown] of [[2, "Lap 1, panel 9 of 10"], [1, "Lap 1, panel 10 of 10: Go on, then."]]) {
  const title = `a mouse's pull just after Cancel ${clickCount > 1 ? "is dropped if it's a second half" : "counts"}`
  await check(title, laptop, async tab => {
    await tab.goOn(8)
    await tab.click("Start over")
    const [x, y] = await tab.middleOf("Cancel")
    await tab.perform([
      ...click(0, [x, y]),
      mouse(190, "mousePressed", [x, y], clickCount),
      mouse(230, "mouseMoved", [x - 150, y], 0),
      mouse(270, "mouseReleased", [x - 150, y], clickCount),
    ])
    equal(await tab.shows(), shown)
  })
}

await finish()
