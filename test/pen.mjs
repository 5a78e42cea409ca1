#!/usr/bin/env node
// A pen counts as a finger, and a mouse doesn't. A page test has no pen.
import { equal } from "node:assert/strict"
import { check, click, finish, laptop } from "./support/chromium.mjs"

for (const [pointer, place] of [["pen", "Lap 1, panel 10 of 10"], ["mouse", "Lap 2, panel 3 of 10"]]) {
  await check(`four quick presses on Next by a ${pointer} go to ${place}`, laptop, async tab => {
    await tab.goOn(8)
    const next = await tab.middleOf("Next")
    await tab.perform([0, 200, 400, 600].flatMap(at => click(at, next, pointer)))
    equal(await tab.place(), place)
  })
}

for (const [pointer, place] of [["pen", "Lap 1, panel 1 of 10"], ["mouse", "Lap 1, panel 2 of 10"]]) {
  await check(`Next by a ${pointer}, just after the shelf closes, gives ${place}`, laptop, async tab => {
    const next = await tab.middleOf("Next")
    await tab.click("Shelf")
    await tab.perform([...click(0, await tab.middleOf("Close"), pointer), ...click(200, next, pointer)])
    equal(await tab.run(() => document.querySelector("dialog[open]")), null)
    equal(await tab.place(), place)
  })
}

await finish()
