// Drives the built site in Chromium, for what a page test can't see: real time, tabs that run at
// once, and a clipboard that refuses.
import { spawn, spawnSync } from "node:child_process"
import { once } from "node:events"
import { mkdtempSync, readFileSync } from "node:fs"
import { rm } from "node:fs/promises"
import { createServer } from "node:http"
import { tmpdir } from "node:os"
import { extname, join } from "node:path"
import { setTimeout as sleep } from "node:timers/promises"

const types = { ".html": "text/html", ".js": "text/javascript", ".css": "text/css", ".svg": "image/svg+xml" }

function serve(request, response) {
  const path = new URL(request.url, "http://site").pathname.replace(/\/$/, "/index.html")
  try {
    const body = readFileSync(join(process.env.SITE, path))
    response.writeHead(200, { "content-type": types[extname(path)] ?? "text/plain" }).end(body)
  } catch {
    response.writeHead(404).end()
  }
}

// Runs `steps` with a tab, and then stops the browser and the server.
export const withTab = steps => withBrowser(async openTab => steps(await openTab()))

// The same, but `steps` is given a function that opens a tab.
export async function withBrowser(steps) {
  const names = [process.env.CHROME_PATH, process.env.CHROME, "chromium", "chromium-browser", "google-chrome"]
  const program = names.find(name => name && !spawnSync(name, ["--version"]).error)
  if (!program) throw new Error("Chromium wasn't found")

  const server = createServer(serve).listen(0, "127.0.0.1")
  await once(server, "listening")
  const origin = `http://127.0.0.1:${server.address().port}`
  const profile = mkdtempSync(join(tmpdir(), "hexagon-"))
  const flags = ["--headless", "--no-sandbox", "--disable-gpu", "--disable-background-networking",
    "--disable-back-forward-cache", "--remote-debugging-pipe", "--window-size=1280,900", `--user-data-dir=${profile}`]
  const browser = spawn(program, flags, { stdio: ["ignore", "ignore", "ignore", "pipe", "pipe"], timeout: 120_000 })
  const exited = once(browser, "exit")

  const waiting = new Map()
  let lastId = 0, unread = ""
  browser.stdio[4].setEncoding("utf8").on("data", text => {
    const messages = (unread + text).split("\0")
    unread = messages.pop()
    for (const message of messages.map(it => JSON.parse(it))) {
      waiting.get(message.id ?? `${message.sessionId} ${message.method}`)?.(message)
    }
  })

  // Waits for the reply that has this id, or for the event that has this tab and name.
  const hear = (key, what) => new Promise((resolve, reject) => {
    waiting.set(key, ({ result, error }) => error ? reject(new Error(error.message)) : resolve(result))
    setTimeout(() => reject(new Error(`Chromium didn't answer ${what}`)), 30_000).unref()
  })

  function sendTo(sessionId, method, params = {}) {
    browser.stdio[3].write(JSON.stringify({ id: ++lastId, method, params, sessionId }) + "\0")
    return hear(lastId, `${method} ${JSON.stringify(params)}`)
  }

  async function openTab({ background = false } = {}) {
    const { targetId } = await sendTo(undefined, "Target.createTarget", { url: "about:blank", background })
    const { sessionId } = await sendTo(undefined, "Target.attachToTarget", { targetId, flatten: true })
    await sendTo(sessionId, "Page.enable")
    return tabOf(origin, (method, params) => sendTo(sessionId, method, params), event => hear(`${sessionId} ${event}`, event))
  }

  try {
    await steps(openTab)
  } finally {
    browser.kill()
    await exited
    server.close()

    // Its other processes may write for a moment longer, and unlike `rmSync`, this looks again.
    await rm(profile, { recursive: true, force: true, maxRetries: 10 })
  }
}

function tabOf(origin, send, hear) {
  async function run(expression) {
    const reply = await send("Runtime.evaluate", { expression, awaitPromise: true, returnByValue: true, userGesture: true })
    if (reply.exceptionDetails) throw new Error(`${expression}: ${reply.exceptionDetails.exception.description}`)
    return reply.result.value
  }

  const text = selector => run(`document.querySelector(${JSON.stringify(selector)})?.textContent`)

  async function until(selector, wanted) {
    for (let tries = 0; tries < 1000; tries++) {
      if ((await text(selector))?.includes(wanted)) return
      await sleep(20)
    }

    throw new Error(`${selector} has "${await text(selector)}", and not "${wanted}"`)
  }

  async function visit(path) {
    for (const url of ["about:blank", origin + path]) {
      await Promise.all([hear("Page.loadEventFired"), send("Page.navigate", { url })])
    }

    await until("h1", "Hidden Faces")
  }

  // It clicks from a timer, so that the browser counts the work as one of the page's own tasks.
  const click = label => run(`{
    const button = [...(document.querySelector("dialog") ?? document).querySelectorAll("button")]
      .find(it => (it.ariaLabel ?? it.textContent) == ${JSON.stringify(label)})
    new Promise(done => setTimeout(() => done(button.click())))
  }`)

  const texts = selector => run(`[...document.querySelectorAll(${JSON.stringify(selector)})].map(it => it.textContent)`)

  // Presses the key for each of these letters.
  async function press(letters) {
    for (const key of letters) {
      for (const type of ["keyDown", "keyUp"]) {
        await send("Input.dispatchKeyEvent", { type, key, code: `Key${key.toUpperCase()}` })
      }
    }
  }

  return { origin, send, run, text, texts, until, visit, click, press }
}
