#!/usr/bin/env node
// Plays the built site in Chromium with the worker's script missing. It's a script because a page
// test's worker always loads.
import assert from "node:assert/strict"
import { loop } from "./support/caves.mjs"
import { onTheSite } from "./support/site.mjs"

let refused = 0
const isMissing = url => url.includes("worker") && ++refused > 0

await onTheSite({ isMissing }, async ({ see, click, clickOn }) => {
  await click("Two players")
  await click("The Nursery")
  await click("The Cathedral")
  await see("button[aria-pressed=true]", "Warm: 11 nights")
  await see(".verdict h3", "Safe")
  await see(".verdict p", "even with 2 rests still to come")
  await click("Cold: 12 nights")
  await see(".verdict h3", "Breakable")
  await see(".verdict p", "the crab takes an egg by night 12,")

  // The editor works out a season too.
  await clickOn("#choose-cave", "The Cathedral")
  await click("Make a cave")
  await see("#season", "Warm: 11 nights")
})

// So do a shared cave and the list.
await onTheSite({ path: loop, isMissing }, async ({ see, clickOn, reload, texts }) => {
  await see("#choose-cave", "Loop")
  await see(".verdict p", "even with 5 rests still to come")
  assert.equal((await texts(".night")).length, 6)
  await reload()
  await clickOn("#choose-cave")
  await see(".saved small", "10 ledges, 6 nights")
})

assert.ok(refused > 0, "the page never asked for the worker's script")
