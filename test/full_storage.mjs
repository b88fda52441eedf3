#!/usr/bin/env node
// Deletes one of two identical caves from a full storage, on the built site. It's a script because a
// page test's full storage refuses every write, and a real one still takes a shorter text.
import assert from "node:assert/strict"
import { onTheSite } from "./support/site.mjs"

// This runs in the page.
function fillTheStorage() {
  let filler = ""
  for (let size = 2 ** 23; size >= 1; size /= 2) {
    try {
      localStorage.filler = filler + "x".repeat(size)
      filler = localStorage.filler
    } catch {}
  }
}

// The Nursery has ten nights, and a rest after every second but the last.
async function winTheNursery(tab) {
  await tab.clickOn("[role=switch]")
  for (let night = 1; night <= 10; night++) {
    await tab.click("Suggest")
    await tab.click("Hold here")
    if (night % 2 === 1 || night === 10) continue
    await tab.see(".prompt h2", "An arm must rest")
    await tab.tap((await tab.texts(".starred"))[0])
  }

  await tab.see("#reward", "You've won a pearl.")
}

// Each saved cave in the open list, and then any pearl of its own.
const listed = tab => tab.texts(".saved strong, .won")

await onTheSite({}, async tab => {
  await tab.clickOn("#choose-cave")
  for (let copies = 0; copies < 2; copies++) {
    await tab.click("Make a cave")
    await tab.click("Save")
  }

  await tab.clickOn(".saved + .saved .cave")
  await winTheNursery(tab)
  await tab.clickOn("#choose-cave")
  assert.deepEqual(await listed(tab), ["The Nursery", "The Nursery", "Octopus won"])

  await tab.evaluate(`(${fillTheStorage})()`)
  assert.equal(await tab.evaluate("try { localStorage.more = 1 } catch (refusal) { refusal.name }"), "QuotaExceededError")
  await tab.clickOn(".cave + .saved button", "Delete")
  await tab.clickOn("button.danger", "Delete")
  assert.deepEqual(await listed(tab), ["The Nursery", "Octopus won"])
  await tab.reload()
  await tab.clickOn("#choose-cave")
  assert.deepEqual(await listed(tab), ["The Nursery", "Octopus won"])
})
