#!/usr/bin/env node
// Whatever the window and the font, nothing in the panel moves during a race.
import assert from "node:assert/strict"

import { withChromium } from "./support/chromium.mjs"
import { advice, openCourse, release, scatter, waitForFlight } from "./support/race.mjs"

const windows = [
  [320, 550], [320, 568], [320, 693], [360, 640], [375, 553], [390, 664], [390, 800], [768, 1024],
  [568, 320], [844, 340], [844, 390], [1260, 520], [1024, 768], [1024, 1366],
]
const screens = windows.flatMap(
  ([width, height]) => [16, 18, 20].map(fontSize => ({ width, height, fontSize })))

// What happens to the race between one look at it and the next.
const moments = {
  "in the countdown": release,
  "with stragglers": async tab => {
    await waitForFlight(tab)
    await scatter(tab)
    assert.match(await advice(tab), /^127 stragglers .* Whistle/)
  },
  "after the whistle": async tab => {
    await tab.run(() => document.querySelector(".whistle").click())
    assert.match(await advice(tab), /^127 stragglers .* Fly close/)
  },
  "in a pause": async tab => {
    await tab.run(() => document.querySelector(".whistle + button").click())
    assert.deepEqual(await tab.texts(".banner"), ["Paused"])
  },
}

const faults = []

async function checkRace(tab, label) {
  const atRelease = new Map()
  for (const [moment, reach] of Object.entries(moments)) {
    await reach(tab)
    for (const screen of screens) {
      const check = (holds, fault) =>
        holds || faults.push(`${fault} ${moment}, with ${label}: ${JSON.stringify(screen)}`)
      await tab.setScreen(screen)

      // Even a change below the buttons can move them, by a scroll bar or at the end of a scroll.
      const places = JSON.stringify(await tab.boxes(".racing button, .panel > *"))
      if (!atRelease.has(screen)) atRelease.set(screen, places)
      check(places == atRelease.get(screen), "the panel has shifted")
    }
  }
}

await withChromium(async open => {
  for (const serif of ["Liberation Serif", "DejaVu Serif"]) {
    await checkRace(await open(openCourse(), { ...screens[0], serif }), serif)
  }
})
assert.equal(faults.length, 0, faults.join("\n"))
