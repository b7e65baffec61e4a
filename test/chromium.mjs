// Drives the built site in Chromium, for the scripts beside this file. They do what a page test
// can't, such as restart the GPU process or hold two mouse buttons.
import { spawn } from "node:child_process"
import { once } from "node:events"
import { mkdtemp, readFile, rm } from "node:fs/promises"
import { createServer } from "node:http"
import { tmpdir } from "node:os"
import { extname, join } from "node:path"

const content_types = { ".html": "text/html", ".css": "text/css", ".js": "text/javascript" }

// Opens the site in a new browser, and closes that once `steps` have been taken. `prepare` runs in
// the page before the game does.
export async function with_tab({ flags = [], prepare = () => {} }, steps) {
  const server = createServer(serve).listen(0, "127.0.0.1")
  await once(server, "listening")
  const profile = await mkdtemp(join(tmpdir(), "ballroom-"))
  const chromium = launch(profile, flags)
  const closed = once(chromium, "close")
  try {
    const send = connect(chromium)
    const { targetId } = await send("Target.createTarget", { url: "about:blank" })
    const { sessionId } = await send("Target.attachToTarget", { targetId, flatten: true })
    const tab = new Tab((method, params) => send(method, params, sessionId))
    await tab.open(`http://127.0.0.1:${server.address().port}/`, prepare)
    await steps(tab)
  } finally {
    chromium.kill()
    await closed
    server.close()
    await rm(profile, { recursive: true, maxRetries: 10 })
  }
}

async function serve(request, response) {
  const { pathname } = new URL(request.url, "http://site")
  const file = join(process.env.SITE, pathname === "/" ? "index.html" : pathname)
  const body = await readFile(file).catch(() => null)
  response.writeHead(body ? 200 : 404, { "content-type": content_types[extname(file)] ?? "" })
  response.end(body)
}

function launch(profile, flags) {
  // Chromium has no sandbox for root.
  const sandbox = process.getuid() === 0 ? ["--no-sandbox"] : []
  return spawn(
    process.env.CHROME_PATH ?? "chromium",
    ["--headless", "--remote-debugging-pipe", `--user-data-dir=${profile}`, ...sandbox, ...flags],
    { stdio: ["ignore", "ignore", "ignore", "pipe", "pipe"] },
  )
}

// The DevTools protocol, whose messages are JSON with a zero byte after each.
function connect(chromium) {
  const waiting = new Map()
  let last_id = 0, unread = ""
  chromium.stdio[4].setEncoding("utf8").on("data", text => {
    const messages = (unread + text).split("\0")
    unread = messages.pop()
    for (const message of messages.map(json => JSON.parse(json))) waiting.get(message.id)?.(message)
  })

  return (method, params, sessionId) => new Promise((resolve, reject) => {
    const id = ++last_id
    waiting.set(id, ({ result, error }) => error ? reject(Error(error.message)) : resolve(result))
    chromium.stdio[3].write(JSON.stringify({ id, method, params, sessionId }) + "\0")
  })
}

// This runs in the page. The game gets frames only from `play`, so a slow machine changes nothing.
function hold_frames() {
  let now = 0, last_id = 0
  const callbacks = new Map()
  window.requestAnimationFrame = callback => (callbacks.set(++last_id, callback), last_id)
  window.cancelAnimationFrame = id => callbacks.delete(id)
  window.give_frame = async () => {
    now += 250
    const due = [...callbacks.values()]
    callbacks.clear()
    for (const callback of due) callback(now)
    await new Promise(resolve => setTimeout(resolve))
  }
}

class Tab {
  constructor(send) { this.send = send }

  async open(url, prepare) {
    const source = `(${hold_frames})(); (${prepare})()`
    await this.send("Page.enable")
    await this.send("Page.addScriptToEvaluateOnNewDocument", { source })
    await this.send("Emulation.setFocusEmulationEnabled", { enabled: true })
    await this.resize(1000, 600)
    await this.send("Page.navigate", { url })
    await this.until(() => document.querySelector("canvas") !== null)
  }

  resize(width, height) {
    const metrics = { width, height, deviceScaleFactor: 1, mobile: false }
    return this.send("Emulation.setDeviceMetricsOverride", metrics)
  }

  // Calls a function in the page.
  async run(code, ...values) {
    const { result, exceptionDetails } = await this.send("Runtime.evaluate", {
      expression: `(${code})(...${JSON.stringify(values)})`,
      awaitPromise: true,
      returnByValue: true,
    })
    if (exceptionDetails) throw Error(result.description)
    return result.value
  }

  // Waits for the browser, in real time.
  async until(condition) {
    for (let tries = 0; !(await this.run(condition)); tries++) {
      if (tries === 1200) throw Error(`this never came true: ${condition}`)
      await new Promise(resolve => setTimeout(resolve, 50))
    }
  }

  // Lets the game's time pass, at four frames a second.
  play(seconds) {
    return this.run(async frames => { while (frames-- > 0) await give_frame() }, seconds * 4)
  }

  text(selector) { return this.run(it => document.querySelector(it).textContent, selector) }

  click(label) {
    return this.run(wanted => {
      const buttons = [...document.querySelectorAll("button")]
      buttons.find(button => (button.ariaLabel ?? button.textContent) === wanted).click()
    }, label)
  }
}
