#!/usr/bin/env node
// Opens, plays and edits a cave of 16 ledges and 24 links on the built site. It's a script because a
// page test's clock stands still while the solver works.
import assert from "node:assert/strict"
import { rings } from "./support/caves.mjs"
import { onTheSite } from "./support/site.mjs"

await onTheSite({ path: rings }, async ({ see, click, clickOn, tap }) => {
  await see("#choose-cave", "Rings")
  await click("Two players")
  await see(".verdict", "Safe")
  await tap("J")
  await see(".prompt h2", "The crab raids J")
  const picked = performance.now()
  await tap("A")
  await see("#instruction", "Slide the arm on A to B, D, F, H, J, L, N or P.")
  await tap("J")
  await see(".ledge.cover-held", "J")
  console.log(`Picking up an arm and sliding its row took ${(performance.now() - picked).toFixed(0)} ms.`)
  await click("Hold here")
  await click("Review")
  await clickOn(".bar:last-child")
  await see("#caption", "sliding A→C, C→E, E→G, G→I, I→J")
  await click("Back to the game")

  await click("Watch")
  await click("Leave")
  await click("Cold: 21 nights")
  await see(".verdict p", "the crab takes an egg by night 21,")
  await click("Review")
  await see(".summary h2", "Breakable from the start")

  await clickOn("#choose-cave", "Rings")
  await click("Edit")
  await clickOn("[aria-label=Rests] button", "1")
  await see("#season", "Warm: 5 nights")
  const asked = performance.now()
  await clickOn("[aria-label=Rests] button", "4")
  await see("#season", "Warm: 20 nights")
  const seconds = (performance.now() - asked) / 1000
  console.log(`The season took ${seconds.toFixed(1)} s.`)
  assert.ok(seconds < 10, `the season took ${seconds} s`)
})
