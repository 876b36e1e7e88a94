// Serves the built site to Chromium, for what a page test can't set up.
import { spawn } from "node:child_process"
import { existsSync, mkdtempSync, readFileSync, rmSync, writeFileSync } from "node:fs"
import { createServer } from "node:http"
import { tmpdir } from "node:os"
import { delimiter, extname, join } from "node:path"
import { setTimeout as sleep } from "node:timers/promises"

const types = { ".html": "text/html", ".js": "text/javascript", ".svg": "image/svg+xml" }

// Like many servers, this takes a doubled slash for a single one.
function serve(request, response) {
  const path = request.url.split("?")[0].replace(/\/$/, "/index.html")
  const file = join(process.env.SITE, join("/", path))
  if (!existsSync(file)) return response.writeHead(404).end()
  response.writeHead(200, { "content-type": types[extname(file)] }).end(readFileSync(file))
}

function findChromium() {
  const names = ["chromium", "chromium-browser", "google-chrome"]
  const onPath = process.env.PATH.split(delimiter).flatMap(at => names.map(name => join(at, name)))
  return process.env.CHROME_PATH ?? process.env.CHROME ?? onPath.find(existsSync)
}

// Gives a function that sends a command of the DevTools protocol, and waits for its answer.
function connect(chromium) {
  const waiting = new Map()
  let lastId = 0, unread = ""
  chromium.stdio[4].setEncoding("utf8").on("data", text => {
    const messages = (unread + text).split("\0")
    unread = messages.pop()
    for (const message of messages.map(it => JSON.parse(it))) waiting.get(message.id)?.(message)
  })

  return (method, params, sessionId) => new Promise((resolve, reject) => {
    waiting.set(++lastId, ({ result, error }) => error ? reject(Error(error.message)) : resolve(result))
    chromium.stdio[3].write(JSON.stringify({ id: lastId, method, params, sessionId }) + "\0")
  })
}

class Tab {
  constructor(send, origin) { Object.assign(this, { send, origin }) }

  // Runs a function in the page.
  async run(work, ...values) {
    const expression = `(${work})(...${JSON.stringify(values)})`
    const answer = await this.send("Runtime.evaluate", { expression, returnByValue: true })
    if (answer.exceptionDetails) throw Error(answer.exceptionDetails.exception.description)
    return answer.result.value
  }

  async until(condition, ...values) {
    for (const end = Date.now() + 30_000; Date.now() < end; await sleep(20)) {
      // A page that's still loading can't answer.
      if (await this.run(condition, ...values).catch(() => false)) return
    }

    const screen = await this.run(() => document.body.innerText)
    throw Error(`Never true of ${JSON.stringify(values)}: ${condition}\nThe page shows: ${screen}`)
  }

  async load(method, params) {
    await this.run(() => { window.isOld = true })
    await this.send(method, params)
    await this.until(() => !window.isOld && !!document.querySelector("main"))
  }

  open(address) { return this.load("Page.navigate", { url: this.origin + address }) }
  reload() { return this.load("Page.reload") }
  shows(text) { return this.until(text => document.body.innerText.includes(text), text) }

  texts(selector) {
    return this.run(it => [...document.querySelectorAll(it)].map(found => found.textContent), selector)
  }

  // Presses each of these buttons as soon as it can be pressed, or else clicks that square.
  async press(...labels) {
    for (const label of labels) {
      await this.until(label => {
        const top = [...document.querySelectorAll("dialog[open]")].at(-1) ?? document
        const target = top.querySelector(`.target[data-cell="${label}"]`)
          ?? [...top.querySelectorAll("button:enabled")]
            .find(button => (button.ariaLabel ?? button.textContent.trim()) === label)
        target?.dispatchEvent(new MouseEvent("click", { bubbles: true }))
        return !!target
      }, label)
    }
  }

  async type(selector, text) {
    await this.run(selector => document.querySelector(selector).select(), selector)
    await this.send("Input.insertText", { text })
  }

  // The desk has to have a par of 1.
  async deliver() {
    await this.press("Hint")
    await this.shows("Try this")

    // A press does nothing while the paper is still moving.
    await this.until(() => {
      document.querySelector(".move")?.click()
      return !!document.querySelector(".receipt")
    })
  }
}

// `work` gets a function that opens a blank tab in a fresh browser.
export async function withChromium(work) {
  const program = findChromium()
  if (!program) return writeFileSync(process.env.SKIP_FILE, "Chromium wasn't found.")
  const server = createServer(serve)
  await new Promise(resolve => server.listen(0, "127.0.0.1", resolve))
  const profile = mkdtempSync(join(tmpdir(), "traveler-"))
  const flags = ["--headless", "--remote-debugging-pipe", "--force-prefers-reduced-motion"]
  if (process.getuid() === 0) flags.push("--no-sandbox")  // It won't run as root otherwise.
  const chromium = spawn(program, [...flags, `--user-data-dir=${profile}`], {
    stdio: ["ignore", "ignore", "ignore", "pipe", "pipe"],
  })
  const exited = new Promise(resolve => chromium.on("exit", resolve))
  const send = connect(chromium)
  try {
    await work(async () => {
      const { browserContextId } = await send("Target.createBrowserContext")
      const { targetId } = await send("Target.createTarget", { url: "about:blank", browserContextId })
      const { sessionId } = await send("Target.attachToTarget", { targetId, flatten: true })
      const origin = `http://127.0.0.1:${server.address().port}`
      return new Tab((method, params) => send(method, params, sessionId), origin)
    })
  } finally {
    send("Browser.close")
    await exited
    server.close()
    rmSync(profile, { recursive: true, force: true, maxRetries: 10 })
  }
}
