#!/usr/bin/env node
// Opens two shared addresses at the same moment, on the built site. It's a script because the tabs
// of a page test take turns, and each sees the other's writes at once.
import assert from "node:assert/strict"
import { loop, outer } from "./support/caves.mjs"
import { inChromium } from "./support/site.mjs"

const caves = { Loop: { path: loop, nights: 6 }, Outer: { path: outer, nights: 20 } }

async function listed(tab) {
  await tab.clickOn("#choose-cave")
  await tab.see(".cave", "The Nursery")
  return (await tab.texts(".saved strong")).sort()
}

await inChromium({}, async newProfile => {
  for (const names of [...Array(10).fill(["Loop", "Outer"]), ...Array(3).fill(["Loop", "Loop"])]) {
    const profile = await newProfile()
    const tabs = await Promise.all(names.map(name => profile.open(caves[name].path)))
    for (const [i, tab] of tabs.entries()) {
      await tab.see("#choose-cave", names[i])
      assert.equal((await tab.texts(".night")).length, caves[names[i]].nights)
    }

    await Promise.all(tabs.map(async tab => {
      assert.deepEqual(await listed(tab), [...new Set(names)])
      await tab.reload()
      assert.deepEqual(await listed(tab), [...new Set(names)])
    }))
    await profile.close()
  }
})
