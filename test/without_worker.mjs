#!/usr/bin/env node
// Plays the built site in Chromium with the worker's script missing. It's a script because a page
// test's worker always loads.
import assert from "node:assert/strict"
import { spawn } from "node:child_process"
import { once } from "node:events"
import { existsSync, mkdtempSync, readFileSync, rmSync } from "node:fs"
import { createServer } from "node:http"
import { tmpdir } from "node:os"
import { extname, join } from "node:path"
import { setTimeout as sleep } from "node:timers/promises"

const types = { ".html": "text/html", ".js": "text/javascript", ".svg": "image/svg+xml" }
let refused = 0

const server = createServer((request, response) => {
  const file = join(process.env.SITE, request.url === "/" ? "index.html" : request.url)
  const isWorker = request.url.includes("worker")
  if (isWorker) refused += 1
  if (isWorker || !existsSync(file)) return response.writeHead(404).end()
  response.writeHead(200, { "content-type": types[extname(file)] }).end(readFileSync(file))
}).listen(0, "127.0.0.1").unref()
await once(server, "listening")
const url = `http://127.0.0.1:${server.address().port}/`

const profile = mkdtempSync(join(tmpdir(), "without-worker-"))
const browser = spawn(
  process.env.CHROME || process.env.CHROME_PATH || "chromium",
  ["--headless", "--no-sandbox", "--remote-debugging-pipe", `--user-data-dir=${profile}`],
  { stdio: ["ignore", "ignore", "ignore", "pipe", "pipe"], timeout: 120_000 },
)

// Chromium's debugging protocol sends JSON messages, each ended by a zero byte.
const waiting = []
let unread = ""
browser.stdio[4].setEncoding("utf8").on("data", text => {
  const messages = (unread + text).split("\0")
  unread = messages.pop()
  for (const { id, result } of messages.map(message => JSON.parse(message))) waiting[id]?.(result)
})

function call(method, params, sessionId) {
  return new Promise(resolve => {
    const id = waiting.push(resolve) - 1
    browser.stdio[3].write(JSON.stringify({ id, method, params, sessionId }) + "\0")
  })
}

try {
  const { targetId } = await call("Target.createTarget", { url })
  const { sessionId } = await call("Target.attachToTarget", { targetId, flatten: true })

  // Waits for an element that has this text, and does the action to it.
  async function see(selector, text, action = "") {
    const expression = `[...document.querySelectorAll("${selector}")]
      .filter(element => element.textContent.includes("${text}"))
      .map(element => element${action}).length`
    for (let tries = 0; tries < 300; tries++) {
      if ((await call("Runtime.evaluate", { expression }, sessionId))?.result.value) return
      await sleep(100)
    }
    assert.fail(`"${text}" never showed in ${selector}`)
  }

  const click = text => see("button", text, ".click()")

  await click("Two players")
  await click("The Nursery")
  await click("The Cathedral")
  await see("button[aria-pressed=true]", "Warm: 11 nights")
  await see(".verdict h3", "Safe")
  await see(".verdict p", "even with 2 rests still to come")
  await click("Cold: 12 nights")
  await see(".verdict h3", "Breakable")
  await see(".verdict p", "the crab takes an egg by night 12,")
  assert.ok(refused > 0, "the page never asked for the worker's script")
} finally {
  browser.kill()
  await once(browser, "close")
  server.close()
  rmSync(profile, { recursive: true, maxRetries: 5 })
}
