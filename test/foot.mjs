#!/usr/bin/env node
// Reads the foot of the final map, on the screen and in the saved picture.
import assert from "node:assert/strict"

import { withChromium } from "./support/chromium.mjs"
import { openCourse, release, waitForFlight } from "./support/race.mjs"

// In this window the map, and so its lettering, is drawn at full size.
const screen = { width: 1780, height: 1040 }

// This runs in the page. It letters the words itself, lays them over the right end of the foot in
// the canvas and in the picture, and says whether the same pixels are lit in each.
async function feetEndWith(words) {
  const [width, height, rows] = [1440, 1040, 32]
  const litBy = paint => {
    const pen = new OffscreenCanvas(width, rows).getContext("2d")
    pen.translate(0, rows - height)
    paint(pen)
    const { data } = pen.getImageData(0, 0, width, rows)
    return Array.from({ length: width }, (_, x) =>
      Array.from({ length: rows }, (_, y) => data[4 * (y * width + x)] > 100))
  }

  const hasInk = column => column.includes(true)
  const inked = columns => columns.slice(columns.findIndex(hasInk), columns.findLastIndex(hasInk) + 1)

  // A letter may begin partway through a pixel.
  const letterings = Array.from({ length: 64 }, (_, i) => inked(litBy(pen => {
    pen.fillStyle = "#10142b"
    pen.fillRect(0, 0, width, height)
    pen.font = "bold 19px 'Iowan Old Style', 'Palatino Linotype', Georgia, serif"
    pen.fillStyle = "#b4b9d9"
    pen.fillText(words, 10 + i / 64, height - 14)
  })))

  return [document.querySelector("#river"), await createImageBitmap(await picture)].map(image => {
    const foot = inked(litBy(pen => pen.drawImage(image, 0, 0)))
    return letterings.some(lettering => `${foot.slice(-lettering.length)}` == `${lettering}`)
  })
}

async function finish(tab, seconds) {
  await release(tab)
  await waitForFlight(tab)
  await tab.wait(seconds)
  await tab.tap(".racing button:last-child")
  await tab.waitFor("#river")
  await tab.wait(3)
  await tab.run(() => {
    const address = URL.createObjectURL
    window.picture = new Promise(keep => URL.createObjectURL = file => (keep(file), address(file)))
  })
  await tab.tap(".buttons button:last-child")
}

// Each name, and how it should look. U+202D sets the letters after it from left to right.
const leftToRight = letters => `\u202D${letters}\u202C`
const backward = letters => [...letters].reverse().join("")
const names = [
  ["Open", "Open"],
  ["מסלול הבית", leftToRight(backward("מסלול הבית"))],
  ["مسار البيت", "\u2067مسار البيت\u2069"],
  ["מסלול 2", leftToRight(backward("מסלול 2"))],
  ["מסלול!", leftToRight(backward("מסלול!"))],
  ["\u202Eabc", "cba"],
  ["\u2069\u202Eabc", "cba"],
]

// These have digits, breaks and each kind of control that sets a direction, opened or closed.
const awkward = [..."aאم7٣(- \n\u2029\u200F\u061C\u202A\u202B\u202C\u202D\u202E\u2066\u2067\u2068\u2069"]
let seed = 1
const draw = () => awkward[(seed = seed * 48271 % 2147483647) % awkward.length]
const hardNames = [
  ...Array.from({ length: 5 }, () => Array.from({ length: 24 }, draw).join("")),
  "\u200B",

  // One is far wider than the map, and the other's marks reach past its end.
  ("\u1100".repeat(20) + "\u1161").repeat(24),
  "i" + "\u035C\u0361\u0489\u20DD".repeat(9),
]

const misread = []

async function checkFoot(open, name, seconds, words) {
  const tab = await open(openCourse(name), screen)
  await finish(tab, seconds)
  if ((await tab.run(feetEndWith, words)).includes(false)) misread.push(encodeURIComponent(name))
  await tab.send("Page.close")
}

await withChromium(async open => {
  for (const [name, look] of names) await checkFoot(open, name, 14, `${look} · 41 of 200 home`)
  for (const name of hardNames) await checkFoot(open, name, 0.2, "· 0 of 200 home")
})
assert.equal(misread.length, 0, `the foot is wrong for:\n${misread.join("\n")}`)
