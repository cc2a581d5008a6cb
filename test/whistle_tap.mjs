#!/usr/bin/env node
// With larger or wider text, a tap on Whistle blows it and does nothing else.
import assert from "node:assert/strict"

import { withChromium } from "./support/chromium.mjs"
import { advice, openCourse, release, scatter, waitForFlight } from "./support/race.mjs"

async function expectBlownInFlight(tab) {
  assert.deepEqual(await tab.texts(".banner, .verdict"), [], "the race stopped")
  assert.deepEqual(await tab.texts(".racing :disabled"), ["Whistle"])
}

await withChromium(async open => {
  const valley = await open("/", { width: 1024, height: 768, fontSize: 20 })
  await release(valley)
  const buttons = await valley.boxes(".racing button")
  await waitForFlight(valley)
  await scatter(valley, 20)
  assert.match(await advice(valley), /^10 stragglers/)
  assert.deepEqual(await valley.texts(".home dd"), ["100"])
  await valley.tap(".whistle")
  await expectBlownInFlight(valley)
  assert.deepEqual(await valley.texts(".home dd, .daylight"), ["100", "67 s to dusk"])
  assert.deepEqual(await valley.boxes(".racing button"), buttons)

  for (const screen of [
    { width: 1024, height: 768, fontSize: 18 },
    { width: 320, height: 693, serif: "DejaVu Serif" },
  ]) {
    const tab = await open(openCourse(), screen)
    await release(tab)
    await waitForFlight(tab)
    await scatter(tab)
    assert.match(await advice(tab), /^127 stragglers/)
    await tab.tap(".whistle", 0.75)
    await expectBlownInFlight(tab)
    await tab.wait(4)
    assert.deepEqual(await tab.texts(".daylight"), ["78 s to dusk"])
    assert.doesNotMatch(await advice(tab), /straggler/)
  }
})
