// Just enough of the DevTools protocol to open tabs, and to call functions in them.
import { spawn } from "node:child_process"
import { EventEmitter, once } from "node:events"
import { existsSync, mkdtempSync, rmSync } from "node:fs"
import { tmpdir } from "node:os"
import { delimiter, join } from "node:path"

function findChromium() {
  const names = ["chromium", "chromium-browser", "google-chrome", "chrome-headless-shell"]
  const paths = process.env.PATH.split(delimiter).flatMap(dir => names.map(name => join(dir, name)))
  const found = process.env.CHROME_PATH || paths.find(existsSync)
  if (!found) throw new Error("Chromium isn't on PATH, and CHROME_PATH isn't set.")
  return found
}

export function startChromium() {
  const profile = mkdtempSync(join(tmpdir(), "boxes-"))
  const flags = ["--headless", "--remote-debugging-pipe", "--disable-background-networking"]
  if (process.env.STET_NO_BROWSER_SANDBOX === "1") flags.push("--no-sandbox")
  const child = spawn(findChromium(), [...flags, `--user-data-dir=${profile}`], {
    stdio: ["ignore", "ignore", "pipe", "pipe", "pipe"],
  })

  // Its helper processes share its standard error, so that closes once they have all gone.
  child.stderr.resume()
  const closed = once(child, "close")

  // Each message is JSON, and ends with a zero byte. A reply has an id, and an event has a method.
  const heard = new EventEmitter()
  let lastId = 0
  let unread = ""
  child.stdio[4].setEncoding("utf8").on("data", text => {
    const messages = (unread + text).split("\0")
    unread = messages.pop()
    for (const message of messages.map(each => JSON.parse(each))) {
      heard.emit(message.id ?? `${message.sessionId} ${message.method}`, message)
    }
  })

  const next = name => once(heard, name, { signal: AbortSignal.timeout(60_000) })

  async function send(method, params = {}, sessionId = undefined) {
    const id = ++lastId
    child.stdio[3].write(JSON.stringify({ id, method, params, sessionId }) + "\0")
    const [reply] = await next(id)
    if (reply.error) throw new Error(`${method}: ${reply.error.message}`)
    return reply.result
  }

  async function openTab() {
    const { targetId } = await send("Target.createTarget", { url: "about:blank", newWindow: true })
    const { sessionId } = await send("Target.attachToTarget", { targetId, flatten: true })

    // A tab can only use the clipboard while it has the focus.
    await send("Emulation.setFocusEmulationEnabled", { enabled: true }, sessionId)
    await send("Page.enable", {}, sessionId)
    return {
      send: (method, params) => send(method, params, sessionId),
      visit: url =>
        Promise.all([
          next(`${sessionId} Page.loadEventFired`),
          send("Page.navigate", { url }, sessionId),
        ]),

      // `work` is sent as text, so it can only use its own arguments.
      async call(work, ...values) {
        const expression = `(${work})(...${JSON.stringify(values)})`
        const options = { expression, awaitPromise: true, returnByValue: true, userGesture: true }
        const { result, exceptionDetails } = await send("Runtime.evaluate", options, sessionId)
        if (exceptionDetails) throw new Error(result.description)
        return result.value
      },
    }
  }

  async function stop() {
    child.kill()
    await closed
    rmSync(profile, { recursive: true, force: true })
  }

  return { send, openTab, stop }
}
