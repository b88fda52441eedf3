// Serves the built site, and drives it in Chromium.
import assert from "node:assert/strict"
import { spawn } from "node:child_process"
import { once } from "node:events"
import { existsSync, mkdtempSync, readFileSync, rmSync } from "node:fs"
import { createServer } from "node:http"
import { tmpdir } from "node:os"
import { extname, join } from "node:path"
import { setTimeout as sleep } from "node:timers/promises"

const types = { ".html": "text/html", ".js": "text/javascript", ".svg": "image/svg+xml" }

// Opens `path`, and gives `play` the means to read the page and click on it. The server pretends
// not to have any file that `isMissing`.
export async function onTheSite({ path = "/", isMissing = () => false }, play) {
  const server = createServer((request, response) => {
    const file = join(process.env.SITE, request.url === "/" ? "index.html" : request.url)
    if (isMissing(request.url) || !existsSync(file)) return response.writeHead(404).end()
    response.writeHead(200, { "content-type": types[extname(file)] }).end(readFileSync(file))
  }).listen(0, "127.0.0.1").unref()
  await once(server, "listening")
  const url = `http://127.0.0.1:${server.address().port}${path}`

  const profile = mkdtempSync(join(tmpdir(), "eight-arms-"))
  const browser = spawn(
    process.env.CHROME || process.env.CHROME_PATH || "chromium",
    ["--headless", "--no-sandbox", "--remote-debugging-pipe", `--user-data-dir=${profile}`],
    { stdio: ["ignore", "ignore", "ignore", "pipe", "pipe"], timeout: 120_000 },
  )

  // Chromium's debugging protocol sends JSON messages, each ended by a zero byte.
  const waiting = []
  let unread = ""
  browser.stdio[4].setEncoding("utf8").on("data", text => {
    const messages = (unread + text).split("\0")
    unread = messages.pop()
    for (const { id, result } of messages.map(message => JSON.parse(message))) waiting[id]?.(result)
  })

  function call(method, params, sessionId) {
    return new Promise(resolve => {
      const id = waiting.push(resolve) - 1
      browser.stdio[3].write(JSON.stringify({ id, method, params, sessionId }) + "\0")
    })
  }

  try {
    const { targetId } = await call("Target.createTarget", { url })
    const { sessionId } = await call("Target.attachToTarget", { targetId, flatten: true })

    // Waits for an element that has this text, and does the action to it.
    async function see(selector, text, action = "") {
      const expression = `[...document.querySelectorAll("${selector}")]
        .filter(element => element.textContent.includes("${text}"))
        .map(element => element${action}).length`
      for (let tries = 0; tries < 300; tries++) {
        if ((await call("Runtime.evaluate", { expression }, sessionId))?.result.value) return
        await sleep(100)
      }
      assert.fail(`"${text}" never showed in ${selector}`)
    }

    await play({ see, click: text => see("button:enabled", text, ".click()") })
  } finally {
    // If it were killed, its helpers might still be writing to the profile as that's removed.
    call("Browser.close")
    await once(browser, "close")
    server.close()
    rmSync(profile, { recursive: true, maxRetries: 5 })
  }
}
