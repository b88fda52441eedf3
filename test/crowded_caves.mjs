#!/usr/bin/env node
// Draws caves that are as crowded as the editor allows, and plays each to its end on the built site.
// Every link and letter has to show. It's a script because a page test can't see pixels.
import assert from "node:assert/strict"
import { crc32 } from "node:zlib"
import { desktop, hiddenOnTheBoard, phone, useScreen } from "./support/legibility.mjs"
import { inChromium } from "./support/site.mjs"

const letters = [..."ABCDEFGHI"]

let seed = 1
const random = () => (seed = seed * 48271 % 2147483647) / 2147483647
const pick = items => items[Math.floor(random() * items.length)]
const distance = (a, b) => Math.hypot(a.x - b.x, a.y - b.y)

function isOnTheWay(spot, from, to) {
  const along = (spot.x - from.x) * (to.x - from.x) + (spot.y - from.y) * (to.y - from.y)
  const across = (spot.x - from.x) * (to.y - from.y) - (spot.y - from.y) * (to.x - from.x)
  return 0 < along && along < distance(from, to) ** 2 && Math.abs(across) <= 50 * distance(from, to)
}

// Seven ledges touch in a clump, and two more lie across the mother from it. Returns its address.
function crowdedCave(name) {
  const spots = []
  while (spots.length < letters.length) {
    const isLone = spots.length === 0 || spots.length === 7
    const [near, angle] = [pick(spots.slice(spots.length > 7 ? 7 : 0)), random() * 2 * Math.PI]
    const spot = isLone
      ? { x: Math.round(spots.length ? 960 - spots[0].x : 80 + random() * 800), y: Math.round(80 + random() * 600) }
      : { x: Math.round(near.x + 101 * Math.cos(angle)), y: Math.round(near.y + 101 * Math.sin(angle)) }
    const fits = 80 <= spot.x && spot.x <= 880 && 80 <= spot.y && spot.y <= 680
      && distance(spot, { x: 480, y: 375 }) >= 145 && spots.every(other => distance(spot, other) >= 100)
    if (fits) spots.push(spot)
  }

  const links = spots.flatMap((from, a) => spots.flatMap((to, b) => {
    const isClear = a < b && !spots.some((third, c) => c !== a && c !== b && isOnTheWay(third, from, to))
    return isClear && (distance(from, to) < 103 || (a < 7 && b >= 7) || random() < 0.3) ? [letters[a] + letters[b]] : []
  }))
  const ledges = spots.map(({ x, y }, i) => `${letters[i]}${x}x${y}`)
  const body = [1, "ABCDEFGH", ledges.join("-"), links.join("-"), Buffer.from(name).toString("base64url")].join(".")
  return `/#cave=${body}.${crc32(body).toString(16).padStart(8, "0")}`
}

await inChromium({}, async newProfile => {
  const endings = new Set()
  for (const [i, screen] of [desktop, desktop, phone, phone].entries()) {
    const address = crowdedCave(`Cave ${i}`)
    const profile = await newProfile()
    const tab = await profile.open(address)
    await useScreen(tab, screen)
    await tab.see("#choose-cave", `Cave ${i}`)
    await tab.click("Two players")

    // In cold water the crab goes for an egg that's out of reach, and in warm it spares one.
    const isCold = i % 2 === 1
    await tab.click(isCold ? "Cold:" : "Warm:")
    const headline = async () => (await tab.texts(".prompt h2"))[0]
    const look = async () => assert.deepEqual(await hiddenOnTheBoard(tab), [], `${await headline()}, in ${address}`)
    await look()
    while (!/hatched|takes egg/.test(await headline())) {
      const [exposed, invited] = [await tab.texts(".invited.cover-exposed"), await tab.texts(".invited")]
      const wanted = isCold ? exposed : invited.filter(letter => !exposed.includes(letter))
      await tab.tap(pick(wanted.length ? wanted : invited))
      if (!/raids/.test(await headline())) continue
      await tab.click("Suggest")
      await look()
      await tab.click("Hold here")
    }

    await look()
    endings.add(/hatched/.test(await headline()))
    await tab.click("Review")
    await tab.clickOn(".bar:nth-child(3)")
    await look()
    await profile.close()
  }

  assert.equal(endings.size, 2, "both endings were seen")
})
