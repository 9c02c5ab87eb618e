// Serves the built site to a fresh Chromium, for as long as `work` takes.
import { once } from "node:events"
import { readFile } from "node:fs/promises"
import { createServer } from "node:http"
import { extname, join } from "node:path"
import { startChromium } from "./chromium.mjs"

async function serveSite(request, response) {
  const { pathname } = new URL(request.url, "http://127.0.0.1")
  const file = join(process.env.SITE, pathname === "/" ? "index.html" : pathname)
  const type = { ".html": "text/html", ".js": "text/javascript" }[extname(file)] ?? "text/plain"
  const body = await readFile(file).catch(() => null)
  response.writeHead(body ? 200 : 404, { "content-type": type }).end(body)
}

export async function withSite(work) {
  const server = createServer(serveSite).listen(0, "127.0.0.1")
  await once(server, "listening")
  const chromium = startChromium()
  try {
    await work(chromium, `http://127.0.0.1:${server.address().port}`)
  } finally {
    await chromium.stop()
    server.close()
  }
}

// Waits until nothing in the tab is moving. A box's outline, for one, fades in when it freezes.
export function untilAtRest(tab) {
  return tab.call(async () => {
    const isMoving = () => document.getAnimations().some(it => it.playState === "running")
    while (isMoving()) await new Promise(requestAnimationFrame)
  })
}
