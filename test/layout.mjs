#!/usr/bin/env node
// Whatever the window, the font and the course's name, a race shows all that's needed to fly it,
// and nothing in its panel moves.
import assert from "node:assert/strict"

import { withChromium } from "./support/chromium.mjs"
import { advice, openCourse, release, scatter, waitForFlight } from "./support/race.mjs"

const windows = [
  [320, 550], [320, 568], [320, 693], [360, 640], [375, 553], [390, 664], [390, 800], [550, 550],
  [768, 1024], [568, 320], [844, 340], [844, 390], [1260, 520], [1260, 650], [1024, 768],
  [1024, 1366],
]
const screens = windows.flatMap(
  ([width, height]) => [16, 18, 20].map(fontSize => ({ width, height, fontSize })))

// What happens to the race between one look at it and the next.
const moments = {
  "in the countdown": release,
  "with stragglers": async tab => {
    await waitForFlight(tab)
    await scatter(tab)
    assert.match(await advice(tab), /^127 stragglers .* Whistle/)
  },
  "after the whistle": async tab => {
    await tab.run(() => document.querySelector(".whistle").click())
    assert.match(await advice(tab), /^127 stragglers .* Fly close/)
  },
  "in a pause": async tab => {
    await tab.run(() => document.querySelector(".whistle + button").click())
    assert.deepEqual(await tab.texts(".banner"), ["Paused"])
  },
}

// The last name has 24 characters too, but each is a Korean syllable that's wider than the panel.
const races = [
  { label: "a short name", name: "Open", serif: "Liberation Serif" },
  { label: "24 W's in a wide font", name: "W".repeat(24), serif: "DejaVu Serif" },
  { label: "a tall name", name: ("\u1100".repeat(20) + "\u1161").repeat(24), serif: "Liberation Serif" },
]

const isWithin = (box, { width, height }) =>
  box.x >= 0 && box.y >= 0 && box.x + box.width <= width && box.y + box.height <= height

const overlap = (a, b) =>
  a.x < b.x + b.width && b.x < a.x + a.width && a.y < b.y + b.height && b.y < a.y + a.height

// A phone that's upright has its map above the panel, and any other screen has it alongside.
const mapSize = ({ width, height }) => width <= 900 && width <= height
  ? { width, height: Math.min(1.38 * width, 0.66 * height) }
  : { width: width - 340, height }

async function checkView(tab, screen, check) {
  const needed = await tab.boxes(".stage, .totals div, .whistle, .whistle + button")
  check(needed.length == 6 && needed.every(box => isWithin(box, screen)), "a part is off the screen")
  const parts = await tab.boxes(".stage, .totals div, .racing button, .daylight, .advice")
  check(parts.every(a => parts.every(b => a == b || !overlap(a, b))), "one part covers another")

  const [map] = needed, full = mapSize(screen)
  check(map.width >= full.width && map.height >= Math.floor(full.height), "the map has shrunk")
  const buttons = await tab.boxes(".racing button")
  check(buttons.every(box => box.height >= 40 && box.width >= 59), "a button has shrunk")

  const wanted = await tab.boxes(".daylight, .advice")
  const spare = (await tab.boxes(".panel header, .course-title, .lofts")).filter(box => box.height)
  check(wanted.every(box => isWithin(box, screen) || spare.every(other => other.y > box.y)),
    "the advice or the daylight has been crowded out")
}

const faults = []

async function checkRace(tab, label) {
  const atRelease = new Map()
  for (const [moment, reach] of Object.entries(moments)) {
    await reach(tab)
    for (const screen of screens) {
      const check = (holds, fault) =>
        holds || faults.push(`${fault} ${moment}, with ${label}: ${JSON.stringify(screen)}`)
      await tab.setScreen(screen)
      await checkView(tab, screen, check)

      // Even a change below the buttons can move them, by a scroll bar or at the end of a scroll.
      const places = JSON.stringify(await tab.boxes(".racing button, .panel > *"))
      if (!atRelease.has(screen)) atRelease.set(screen, places)
      check(places == atRelease.get(screen), "the panel has shifted")
    }
  }
}

await withChromium(async open => {
  for (const { label, name, serif } of races) {
    await checkRace(await open(openCourse(name), { ...screens[0], serif }), label)
  }
})
assert.equal(faults.length, 0, faults.join("\n"))
