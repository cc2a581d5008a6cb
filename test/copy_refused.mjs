#!/usr/bin/env node
// A link that the browser won't copy is shown in full. A page test's browser never refuses.
import assert from "node:assert/strict"

import { withChromium } from "./support/chromium.mjs"
import { openCourse } from "./support/race.mjs"

await withChromium(async open => {
  const tab = await open(openCourse(), { width: 1260, height: 800 })
  await tab.send("Browser.setPermission", { permission: { name: "clipboard-write" }, setting: "denied" })
  await tab.tap(".guest .buttons button:last-child")
  await tab.waitFor("dialog[open]")
  assert.deepEqual(
    await tab.texts("dialog[open] :is(label, button)"),
    ["This browser wouldn't copy the link. Here it is:", "Done"])
  assert.equal(
    await tab.run(() => document.querySelector("dialog[open] input").value),
    await tab.run(() => location.origin) + openCourse())

  await tab.tap("dialog[open] button")
  await tab.waitFor("main:not(:has(dialog[open]))")
  assert.deepEqual(await tab.run(() => Object.keys(localStorage)), [])
})
