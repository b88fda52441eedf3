#!/usr/bin/env node
// Opens, plays and edits a cave of 16 ledges and 24 links on the built site. It's a script because a
// page test's clock stands still while the solver works.
import assert from "node:assert/strict"
import { onTheSite } from "./support/site.mjs"

const twoRings = "4.ACEGIKMO.A570x210-B640x90-C700x310-D860x250-E700x450-F860x510-G570x550-H640x670-I390x550-J320x670-K260x450-L100x510-M260x310-N100x250-O390x210-P320x90.AB-AC-AO-BD-BP-CD-CE-DF-EF-EG-FH-GH-GI-HJ-IJ-IK-JL-KL-KM-LN-MN-MO-NP-OP.UmluZ3M.b9f08d06"

await onTheSite({ path: `/#cave=${twoRings}` }, async ({ see, click }) => {
  await see("#choose-cave", "Rings")
  await click("Two players")
  await see(".verdict", "Safe")
  const tap = name => see(".ledge", name, ".dispatchEvent(new MouseEvent('click', { bubbles: true }))")
  await tap("J")
  await see(".prompt h2", "The crab raids J")
  const picked = performance.now()
  await tap("A")
  await see("#instruction", "Slide the arm on A to B, D, F, H, J, L, N or P.")
  await tap("J")
  await see(".ledge.cover-held", "J")
  console.log(`Picking up an arm and sliding its row took ${(performance.now() - picked).toFixed(0)} ms.`)
  await click("Hold here")
  await click("Review")
  await see(".bar:last-child", "", ".click()")
  await see("#caption", "sliding A→C, C→E, E→G, G→I, I→J")
  await click("Back to the game")

  await click("Watch")
  await click("Leave")
  await click("Cold: 21 nights")
  await see(".verdict p", "the crab takes an egg by night 21,")
  await click("Review")
  await see(".summary h2", "Breakable from the start")

  await see("#choose-cave", "Rings", ".click()")
  await click("Edit")
  await see("[aria-label=Rests] button", "1", ".click()")
  await see("#season", "Warm: 5 nights")
  const asked = performance.now()
  await see("[aria-label=Rests] button", "4", ".click()")
  await see("#season", "Warm: 20 nights")
  const seconds = (performance.now() - asked) / 1000
  console.log(`The season took ${seconds.toFixed(1)} s.`)
  assert.ok(seconds < 10, `the season took ${seconds} s`)
})
