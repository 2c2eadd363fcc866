// Opens the built site in Chromium, for what a page test can't measure.
import { spawn } from "node:child_process"
import { mkdtempSync, readFileSync, rmSync } from "node:fs"
import { createServer } from "node:http"
import { tmpdir } from "node:os"
import { extname, join } from "node:path"

const types = { ".html": "text/html", ".js": "text/javascript", ".css": "text/css" }

function serve(request, response) {
  const path = new URL(request.url, "http://127.0.0.1").pathname.replace(/\/$/, "/index.html")
  try {
    const body = readFileSync(join(process.env.SITE, path))
    response.writeHead(200, { "content-type": types[extname(path)] ?? "text/plain" }).end(body)
  } catch {
    response.writeHead(404).end()
  }
}

// `use` gets a page, which can `send` a DevTools command, or `run` a function and give its result.
export async function withPage(use) {
  const server = createServer(serve)
  await new Promise(done => server.listen(0, "127.0.0.1", done))
  const profile = mkdtempSync(join(tmpdir(), "cleaning-test-"))
  const browser = spawn(
    process.env.CHROME ?? process.env.CHROME_PATH ?? "chromium",
    ["--headless", "--no-sandbox", "--remote-debugging-pipe", `--user-data-dir=${profile}`],
    { stdio: ["ignore", "ignore", "ignore", "pipe", "pipe"], timeout: 300_000 },
  )

  const waiting = new Map()
  const closed = new Promise(done => browser.on("close", done))
  closed.then(() => waiting.forEach(answer => answer({ error: { message: "Chromium ended" } })))

  let unread = "", lastId = 0
  browser.stdio[4].setEncoding("utf8").on("data", text => {
    const messages = (unread + text).split("\0")
    unread = messages.pop()
    for (const message of messages.map(it => JSON.parse(it))) waiting.get(message.id)?.(message)
  })

  async function call(method, params = {}, sessionId) {
    const id = ++lastId
    browser.stdio[3].write(JSON.stringify({ id, method, params, sessionId }) + "\0")
    const { result, error } = await new Promise(done => waiting.set(id, done))
    if (error) throw new Error(`${method}: ${error.message}`)
    return result
  }

  try {
    const { targetId } = await call("Target.createTarget", { url: "about:blank" })
    const { sessionId } = await call("Target.attachToTarget", { targetId, flatten: true })
    const send = (method, params) => call(method, params, sessionId)
    const run = async (action, ...values) => {
      const { result, exceptionDetails } = await send("Runtime.evaluate", {
        expression: `(${action})(...${JSON.stringify(values)})`,
        awaitPromise: true,
        returnByValue: true,
      })
      if (exceptionDetails) throw new Error(result.description)
      return result.value
    }

    await send("Page.navigate", { url: `http://127.0.0.1:${server.address().port}/` })
    await use({ send, run })
  } finally {
    if (browser.exitCode === null && !browser.killed) call("Browser.close").catch(() => {})
    await closed
    server.close()
    rmSync(profile, { recursive: true, force: true, maxRetries: 5 })
  }
}
