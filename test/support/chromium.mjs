// Opens the built site in Chromium, for what a page test can't see: real time and real downloads.
import { spawn } from "node:child_process"
import { once } from "node:events"
import { mkdtemp, readFile, rm } from "node:fs/promises"
import { createServer } from "node:http"
import { tmpdir } from "node:os"
import { extname, join } from "node:path"
import { setTimeout as sleep } from "node:timers/promises"

const types = { ".html": "text/html", ".js": "text/javascript", ".css": "text/css" }
const patience = 60_000

async function serve(site) {
  const server = createServer(async (request, response) => {
    const { pathname } = new URL(request.url, "http://localhost")
    const file = join(site, pathname === "/" ? "index.html" : pathname)
    const body = await readFile(file).catch(() => null)
    const type = types[extname(file)] ?? "image/svg+xml"
    response.writeHead(body ? 200 : 404, { "content-type": type })
    response.end(body)
  })

  await once(server.listen(0, "127.0.0.1"), "listening")
  return server
}

// Returns a function that sends one command of the DevTools protocol, and waits for its result.
function connect(browser) {
  const waiting = []
  let unread = ""
  browser.stdio[4].setEncoding("utf8").on("data", chunk => {
    const messages = (unread + chunk).split("\0")
    unread = messages.pop()
    for (const message of messages.map(text => JSON.parse(text))) waiting[message.id]?.(message)
  })

  return (method, params = {}, sessionId) => new Promise((resolve, reject) => {
    const id = waiting.length
    waiting.push(({ result, error }) => error ? reject(new Error(error.message)) : resolve(result))
    setTimeout(() => reject(new Error(`${method} got no answer`)), patience).unref()
    browser.stdio[3].write(JSON.stringify({ id, method, params, sessionId }) + "\0")
  })
}

export async function until(what, isTrue, limit = patience) {
  const deadline = Date.now() + limit
  while (!await isTrue()) {
    if (Date.now() > deadline) throw new Error(`gave up waiting for ${what}`)
    await sleep(20)
  }
}

async function openTab(send, origin, downloads) {
  await send("Browser.setDownloadBehavior", { behavior: "allow", downloadPath: downloads })
  let target, session
  const call = (method, params) => send(method, params, session.sessionId)

  const tab = {
    downloads,

    async run(code, ...values) {
      const expression = `(${code})(...${JSON.stringify(values)})`
      const request = { expression, returnByValue: true, userGesture: true }
      const { result, exceptionDetails } = await call("Runtime.evaluate", request)
      if (exceptionDetails) throw new Error(exceptionDetails.exception.description)
      return result.value
    },

    // Each visit gets a new tab in place of the last, so that it's timed from zero.
    async visit(address) {
      const last = target
      target = await send("Target.createTarget", { url: "about:blank" })
      if (last) await send("Target.closeTarget", last)
      session = await send("Target.attachToTarget", { ...target, flatten: true })
      await call("Performance.enable", { timeDomain: "threadTicks" })
      await call("Page.navigate", { url: origin + address })
      await tab.waitFor(".title")

      // A link leaves the address bar once it's been followed.
      await until("the link to be followed", () => tab.run(() => location.hash === ""))
    },

    waitFor: (selector, text = "") => until(`${selector} to show "${text}"`, () => tab.run(
      (selector, text) => document.querySelector(selector)?.textContent.includes(text),
      selector,
      text,
    )),

    // Clicks the first control that has this label.
    click: label => until(label, () => tab.run(label => {
      const control = [...document.querySelectorAll("button, [role=button]")]
        .find(found => (found.ariaLabel ?? found.textContent).startsWith(label))
      control?.dispatchEvent(new MouseEvent("click", { bubbles: true, cancelable: true }))
      return control !== undefined
    }, label)),

    // The processor time that the page has used since it loaded, which other work doesn't add to.
    async busySeconds() {
      const { metrics } = await call("Performance.getMetrics")
      return metrics.find(metric => metric.name === "TaskDuration").value
    },
  }

  return tab
}

export async function withTab(steps) {
  const folder = await mkdtemp(join(tmpdir(), "fish-into-birds-"))
  const server = await serve(process.env.SITE)
  const flags = ["--headless", "--remote-debugging-pipe", `--user-data-dir=${folder}/profile`]

  // Chromium won't start as root with its sandbox on.
  if (process.getuid() === 0) flags.push("--no-sandbox")
  const browser = spawn(process.env.CHROME ?? process.env.CHROME_PATH ?? "chromium", flags, {
    stdio: ["ignore", "ignore", "ignore", "pipe", "pipe"],
  })

  const send = connect(browser)
  try {
    await steps(await openTab(send, `http://127.0.0.1:${server.address().port}`, `${folder}/saved`))
  } finally {
    send("Browser.close")
    await once(browser, "exit")
    server.close()
    await rm(folder, { recursive: true, maxRetries: 10 })
  }
}
