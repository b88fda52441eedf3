// Serves the built site, and drives it in Chromium.
import assert from "node:assert/strict"
import { spawn } from "node:child_process"
import { once } from "node:events"
import { existsSync, mkdtempSync, readFileSync, rmSync } from "node:fs"
import { createServer } from "node:http"
import { tmpdir } from "node:os"
import { extname, join } from "node:path"
import { setTimeout as sleep } from "node:timers/promises"

const types = { ".html": "text/html", ".js": "text/javascript", ".svg": "image/svg+xml" }

// Opens `path`, and gives `play` that tab.
export function onTheSite({ path = "/", ...options }, play) {
  return inChromium(options, async newProfile => play(await (await newProfile()).open(path)))
}

// Gives `play` a function that makes a profile with nothing stored, in which it can open tabs. The
// server pretends not to have any file that `isMissing`.
export async function inChromium({ isMissing = () => false }, play) {
  const server = createServer((request, response) => {
    const file = join(process.env.SITE, request.url === "/" ? "index.html" : request.url)
    if (isMissing(request.url) || !existsSync(file)) return response.writeHead(404).end()
    response.writeHead(200, { "content-type": types[extname(file)] }).end(readFileSync(file))
  }).listen(0, "127.0.0.1").unref()
  await once(server, "listening")
  const origin = `http://127.0.0.1:${server.address().port}`

  const profile = mkdtempSync(join(tmpdir(), "eight-arms-"))
  const browser = spawn(
    process.env.CHROME || process.env.CHROME_PATH || "chromium",
    ["--headless", "--no-sandbox", "--remote-debugging-pipe", `--user-data-dir=${profile}`],
    { stdio: ["ignore", "ignore", "ignore", "pipe", "pipe"], timeout: 300_000 },
  )

  // Chromium's debugging protocol sends JSON messages, each ended by a zero byte.
  const waiting = []
  let unread = ""
  browser.stdio[4].setEncoding("utf8").on("data", text => {
    const messages = (unread + text).split("\0")
    unread = messages.pop()
    for (const { id, result } of messages.map(message => JSON.parse(message))) waiting[id]?.(result)
  })

  function call(method, params, sessionId) {
    return new Promise(resolve => {
      const id = waiting.push(resolve) - 1
      browser.stdio[3].write(JSON.stringify({ id, method, params, sessionId }) + "\0")
    })
  }

  async function newProfile() {
    const { browserContextId } = await call("Target.createBrowserContext")
    return {
      async open(path) {
        const { targetId } = await call("Target.createTarget", { url: origin + path, browserContextId })
        const { sessionId } = await call("Target.attachToTarget", { targetId, flatten: true })
        return tabOf((method, params) => call(method, params, sessionId))
      },
      close: () => call("Target.disposeBrowserContext", { browserContextId }),
    }
  }

  try {
    await play(newProfile)
  } finally {
    // If it were killed, its helpers might still be writing to the profile as that's removed.
    call("Browser.close")
    await once(browser, "close")
    server.close()
    rmSync(profile, { recursive: true, maxRetries: 5 })
  }
}

// The means to read a page and click on it.
function tabOf(call) {
  async function evaluate(expression) {
    const options = { expression, awaitPromise: true, returnByValue: true }
    return (await call("Runtime.evaluate", options))?.result.value
  }

  async function until(expression, complaint) {
    for (let tries = 0; tries < 600; tries++) {
      if (await evaluate(expression) === true) return
      await sleep(50)
    }
    assert.fail(complaint)
  }

  // Waits for an element that matches and has this text, and then clicks it if asked to.
  function find(selector, text, shouldClick) {
    const expression = `(${findInPage})(...${JSON.stringify([selector, text, shouldClick])})`
    return until(expression, `"${text}" never showed in ${selector}`)
  }

  return {
    call,
    evaluate,
    see: (selector, text) => find(selector, text, false),
    click: text => find("button:enabled", text, true),
    clickOn: (selector, text = "") => find(selector, text, true),
    tap: letter => find(`#ledge-${letter}`, "", true),
    texts: selector => evaluate(`[...document.querySelectorAll("${selector}")].map(element => element.textContent)`),
    async reload() {
      await evaluate("window.isStale = true; location.reload()")
      await until("!window.isStale", "the page never reloaded")
    },
  }
}

// This runs in the page. A ledge is an SVG element, which has no click().
function findInPage(selector, text, shouldClick) {
  const found = [...document.querySelectorAll(selector)].filter(element => element.textContent.includes(text))
  if (shouldClick) found.forEach(element => element.dispatchEvent(new MouseEvent("click", { bubbles: true })))
  return found.length > 0
}
