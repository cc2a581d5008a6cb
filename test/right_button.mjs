#!/usr/bin/env node
// In the maker, only the mouse's left button drags a piece. A page test can't hold the right one.
import assert from "node:assert/strict"

import { withChromium } from "./support/chromium.mjs"

// In this window the map is drawn at half size, with its corner 110 pixels across and 10 down.
const screen = { width: 1260, height: 520 }
const pixel = (x, y) => ({ x: 110 + x / 2, y: 10 + y / 2 })

await withChromium(async open => {
  const tab = await open("/", screen)
  await tab.tap(".panel > .buttons button")
  await tab.waitFor("#board")
  for (const [button, spot] of [["right", "620, 360"], ["left", "660, 360"]]) {
    await tab.drag(pixel(620, 360), pixel(660, 360), button)
    const thistle = (await tab.texts(".pieces button")).find(text => text.startsWith("Thistle"))
    assert.equal(thistle.replace(/^Thistle\s+/, ""), spot, `after a drag with the ${button} button`)
  }
})
