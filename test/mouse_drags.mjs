#!/usr/bin/env node
// Drags arms on both boards of the built site. It's a script because a page test can't drag with the
// right button.
import assert from "node:assert/strict"
import { desktop, useScreen } from "./support/legibility.mjs"
import { onTheSite } from "./support/site.mjs"

// The middles of some of The Nursery's ledges.
const [B, D, F, G] = [[800, 155], [840, 515], [445, 675], [320, 505]]

// Presses at one point of a drawing, and lets go at another.
async function drag(tab, drawing, from, to, button = "left") {
  const [scale, left, top] = await tab.evaluate(`(({ a, e, f }) => [a, e, f])(document.querySelector("${drawing}").getScreenCTM())`)
  for (const [type, [x, y]] of [["mousePressed", from], ["mouseMoved", to], ["mouseReleased", to]]) {
    await tab.call("Input.dispatchMouseEvent", { type, button, clickCount: 1, x: left + x * scale, y: top + y * scale })
  }
}

// An arm lands within 60 of a ledge's middle, and only the left button drags it.
async function dragFromFToG(tab, drawing) {
  const arms = async () => (await tab.texts(`${drawing} .cover-held`)).join("")
  await drag(tab, drawing, F, [255, 505])
  assert.equal(await arms(), "ABCEFHIJ")
  await drag(tab, drawing, F, G, "right")
  assert.equal(await arms(), "ABCEFHIJ")
  await drag(tab, drawing, F, [265, 505])
  assert.equal(await arms(), "ABCEGHIJ")
}

await onTheSite({}, async tab => {
  await useScreen(tab, desktop)
  await tab.click("Two players")
  await tab.tap("G")
  await tab.see(".prompt h2", "The crab raids G")
  await dragFromFToG(tab, ".pieces")

  await tab.clickOn("#choose-cave")
  await tab.click("Make a cave")
  await tab.click("Arms")
  await dragFromFToG(tab, ".canvas")
  await tab.click("Remove")
  await drag(tab, ".canvas", B, D)
  assert.deepEqual(await tab.texts("#counts"), ["10 of 16 ledges, 9 of 24 links"])
})
