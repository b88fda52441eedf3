#!/usr/bin/env node
// Reads two crowded caves on the built site. It's a script because a page test can't see pixels.
import assert from "node:assert/strict"
import { outer, tight } from "./support/caves.mjs"
import { desktop, hiddenOnTheBoard, phone, useScreen } from "./support/legibility.mjs"
import { inChromium } from "./support/site.mjs"

await inChromium({}, async newProfile => {
  for (const screen of [desktop, phone]) {
    const tab = await (await newProfile()).open("/")
    await useScreen(tab, screen)
    await tab.click("Two players")
    await tab.evaluate(`location.href = "${outer}"`)
    await tab.see("#choose-cave", "Outer")
    assert.equal((await tab.texts(".board [data-link]")).length, 24)
    const inOuter = await hiddenOnTheBoard(tab)

    await tab.evaluate(`location.href = "${tight}"`)
    await tab.see("#choose-cave", "Tight")
    await tab.tap("D")
    await tab.see(".prompt h2", "The crab raids D")
    const inTight = await hiddenOnTheBoard(tab)

    await tab.click("Review")
    await tab.clickOn(".bar:last-child")
    await tab.see("#caption", "raiding D")
    const inReview = await hiddenOnTheBoard(tab)
    assert.deepEqual({ inOuter, inTight, inReview }, { inOuter: [], inTight: [], inReview: [] })
  }
})
