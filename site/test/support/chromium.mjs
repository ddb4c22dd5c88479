// Serves the built site on the loopback address, and drives Chromium over its debugging pipe.
import { spawn } from "node:child_process"
import { once } from "node:events"
import { mkdtempSync, readFileSync, rmSync } from "node:fs"
import { createServer } from "node:http"
import { tmpdir } from "node:os"
import { join } from "node:path"

export async function serveSite() {
  const server = createServer((request, response) => {
    const { pathname } = new URL(request.url, "http://localhost")
    const file = pathname == "/recorder.js"
      ? join(import.meta.dirname, "recorder.js")
      : join(process.env.SITE, pathname == "/" ? "index.html" : pathname)

    try {
      const body = readFileSync(file)
      response.setHeader("content-type", file.endsWith(".js") ? "text/javascript" : "text/html")
      response.end(body)
    } catch {
      response.writeHead(404).end()
    }
  })

  await once(server.listen(0, "127.0.0.1"), "listening")
  return { port: server.address().port, close: () => server.close() }
}

export function startChromium() {
  const profile = mkdtempSync(join(tmpdir(), "yodel-"))
  const child = spawn(process.env.CHROME_PATH ?? "chromium", [
    "--headless",
    "--remote-debugging-pipe",
    `--user-data-dir=${profile}`,
    "--window-size=1280,900",
    "--disable-background-networking",
    // Sound needs a press, as it does for a player. It then plays to a device that drops it.
    "--autoplay-policy=document-user-activation-required",
    "--disable-audio-output",
    // Under this name the site counts as plain http, and not as localhost.
    "--host-resolver-rules=MAP insecure.test 127.0.0.1",
    "--no-proxy-server",
    ...process.env.STET_NO_BROWSER_SANDBOX ? ["--no-sandbox"] : [],
  ], { stdio: ["ignore", "ignore", "ignore", "pipe", "pipe"] })

  const exited = once(child, "exit")
  const waiting = new Map()
  let lastId = 0, unread = ""
  child.stdio[4].setEncoding("utf8").on("data", text => {
    const messages = (unread + text).split("\0")
    unread = messages.pop()
    for (const { id, result, error } of messages.map(message => JSON.parse(message))) {
      if (error) waiting.get(id)?.reject(new Error(error.message))
      else waiting.get(id)?.resolve(result)
      waiting.delete(id)
    }
  })

  const send = (method, params = {}, sessionId) => new Promise((resolve, reject) => {
    waiting.set(++lastId, { resolve, reject })
    child.stdio[3].write(JSON.stringify({ id: lastId, method, params, sessionId }) + "\0")
  })

  async function close() {
    send("Browser.close")
    await exited
    rmSync(profile, { recursive: true, force: true, maxRetries: 10 })
  }

  return { send, close }
}
