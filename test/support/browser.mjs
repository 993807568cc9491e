// Drives Chromium for a script, since a scene can't ask where each letter was drawn.
import assert from "node:assert/strict"
import { spawn } from "node:child_process"
import { mkdtempSync, readFileSync } from "node:fs"
import { tmpdir } from "node:os"
import { setTimeout as sleep } from "node:timers/promises"

// Chromium's helpers can outlive it, so its profile is left in TMPDIR, which stet test clears. It
// has no sandbox of its own, which can't start in a container, and it only opens this site.
const profile = mkdtempSync(`${tmpdir()}/chromium-`)
const chromium = spawn(
  process.env.CHROME_PATH ?? "chromium",
  ["--headless", "--no-sandbox", "--remote-debugging-pipe", `--user-data-dir=${profile}`],
  { stdio: ["ignore", "ignore", "ignore", "pipe", "pipe"] },
)
process.on("exit", () => chromium.kill())

const waiting = new Map()
let lastId = 0
let unread = ""
chromium.stdio[4].setEncoding("utf8").on("data", chunk => {
  const messages = (unread + chunk).split("\0")
  unread = messages.pop()
  for (const message of messages.map(it => JSON.parse(it))) waiting.get(message.id)?.(message)
})

async function send(method, params, sessionId) {
  const id = ++lastId
  chromium.stdio[3].write(`${JSON.stringify({ id, method, params, sessionId })}\0`)
  const { error, result } = await new Promise(resolve => waiting.set(id, resolve))
  assert.ok(!error && !result.exceptionDetails, `${method}: ${JSON.stringify(error ?? result)}`)
  return result
}

export const closeBrowser = () => send("Browser.close")

// `jar` is the file in which curl keeps the cookies of whoever opens the tab.
export async function openTab(jar, url) {
  const { browserContextId } = await send("Target.createBrowserContext")
  const { targetId } = await send("Target.createTarget", { url: "about:blank", browserContextId })
  const { sessionId } = await send("Target.attachToTarget", { targetId, flatten: true })
  const ask = (method, params) => send(method, params, sessionId)
  for (const parts of readFileSync(jar, "utf8").split("\n").map(line => line.split("\t"))) {
    if (parts.length !== 7) continue
    await ask("Network.setCookie", { url, path: "/", name: parts[5], value: parts[6] })
  }

  await ask("Emulation.setDeviceMetricsOverride", {
    width: 1280,
    height: 900,
    deviceScaleFactor: 1,
    mobile: false,
  })
  await ask("Page.navigate", { url })

  async function find(selector) {
    const expression = `document.querySelector(${JSON.stringify(selector)})`
    for (let tries = 0; tries < 600; tries++) {
      const { result } = await ask("Runtime.evaluate", { expression })
      if (result.objectId) return result.objectId
      await sleep(100)
    }

    assert.fail(`${url} never showed ${selector}`)
  }

  // Runs `code` in the page, on the node that holds an element's text. A field draws its text in a
  // tree of the browser's own.
  async function withText(selector, code) {
    let objectId = await find(selector)
    const { node } = await ask("DOM.describeNode", { objectId, pierce: true })
    if (node.shadowRoots) {
      const { backendNodeId } = node.shadowRoots[0]
      objectId = (await ask("DOM.resolveNode", { backendNodeId })).object.objectId
    }

    return run(objectId, code)
  }

  async function run(objectId, code) {
    const { result } = await ask("Runtime.callFunctionOn", {
      objectId,
      functionDeclaration: `${code}`,
      arguments: [{ objectId }],
      returnByValue: true,
    })
    return result.value
  }

  return {
    withElement: async (selector, code) => run(await find(selector), code),
    linesAsDrawn: selector => withText(selector, linesAsDrawn),
  }
}

// This runs in the page. It gives each row of text, with its characters from left to right.
function linesAsDrawn(root) {
  const rows = new Map()
  const walker = document.createTreeWalker(root, NodeFilter.SHOW_TEXT)
  while (walker.nextNode()) {
    const node = walker.currentNode
    for (const { index, 0: character } of node.data.matchAll(/[^\n\p{Cf}]/gu)) {
      const range = new Range()
      range.setStart(node, index)
      range.setEnd(node, index + character.length)
      const box = [...range.getClientRects()].find(it => it.width > 0)
      if (!box) continue
      const top = [...rows.keys()].find(it => Math.abs(it - box.top) < box.height / 2) ?? box.top
      rows.set(top, [...(rows.get(top) ?? []), { character, left: box.left }])
    }
  }

  const leftToRight = row => row.sort((a, b) => a.left - b.left).map(it => it.character).join("")
  return [...rows.values()].map(leftToRight)
}
