#!/usr/bin/env node
// Looks at the built page in a high-contrast theme, which a page test can't turn on.
import assert from "node:assert/strict"
import { spawn } from "node:child_process"
import { once } from "node:events"
import { mkdtemp, readFile, rm } from "node:fs/promises"
import { createServer } from "node:http"
import { tmpdir } from "node:os"
import { extname, join } from "node:path"

// ## The site, and a Chromium to show it

const types = { ".html": "text/html", ".css": "text/css", ".js": "text/javascript" }
const server = createServer(async (request, response) => {
  const path = request.url === "/" ? "/index.html" : new URL(request.url, "http://site").pathname
  const body = await readFile(join(process.env.SITE, path)).catch(() => null)
  response.writeHead(body ? 200 : 404, { "content-type": types[extname(path)] ?? "text/plain" })
  response.end(body)
}).listen(0, "127.0.0.1")
await once(server, "listening")

const profile = await mkdtemp(join(tmpdir(), "forced-colors-"))
const flags = ["--headless", "--remote-debugging-pipe", "--disable-gpu", `--user-data-dir=${profile}`]
if (process.env.STET_NO_BROWSER_SANDBOX === "1") flags.push("--no-sandbox")
const chromium = spawn(process.env.CHROME_PATH ?? "chromium", flags, {
  stdio: ["ignore", "ignore", "ignore", "pipe", "pipe"],
})

const awaited = new Map()
let unread = "", sent = 0, sessionId
chromium.stdio[4].setEncoding("utf8").on("data", (text) => {
  const messages = (unread + text).split("\0")
  unread = messages.pop()
  for (const message of messages.map((one) => JSON.parse(one))) awaited.get(message.id)?.(message)
})

async function send(method, params = {}) {
  chromium.stdio[3].write(JSON.stringify({ id: ++sent, sessionId, method, params }) + "\0")
  const reply = await new Promise((resolve) => awaited.set(sent, resolve))
  assert.ok(!reply.error && !reply.result.exceptionDetails, JSON.stringify(reply))
  return reply.result
}

// Runs a function in the page.
async function inPage(action, ...values) {
  const expression = `(${action})(...${JSON.stringify(values)})`
  const options = { expression, awaitPromise: true, returnByValue: true }
  return (await send("Runtime.evaluate", options)).result.value
}

async function setTheme(scheme, forced) {
  const features = [
    { name: "prefers-color-scheme", value: scheme },
    { name: "forced-colors", value: forced },
  ]
  await send("Emulation.setEmulatedMedia", { features })
}

// Clicks the button that has this name, once it's there.
function click(name) {
  return inPage(async (name) => {
    const isNamed = (button) => (button.ariaLabel ?? button.textContent) === name
    const find = () => [...document.querySelectorAll("button")].find(isNamed)
    while (!find()) await new Promise(requestAnimationFrame)
    find().click()
  }, name)
}

function settle() {
  return inPage(async () => {
    await new Promise(requestAnimationFrame)
    await Promise.allSettled(document.getAnimations().map((animation) => animation.finished))
  })
}

// The color on the screen for each match, at its middle or this many pixels below its bottom edge.
async function colorsOf(selector, below = null) {
  await settle()
  const { data } = await send("Page.captureScreenshot")
  return inPage(async (data, selector, below) => {
    const bytes = Uint8Array.from(atob(data), (letter) => letter.charCodeAt(0))
    const picture = await createImageBitmap(new Blob([bytes]))
    const pen = new OffscreenCanvas(picture.width, picture.height).getContext("2d")
    pen.drawImage(picture, 0, 0)
    return [...document.querySelectorAll(selector)].map((element) => {
      const { x, y, width, height } = element.getBoundingClientRect()
      const down = below === null ? height / 2 : height + below
      return [...pen.getImageData(x + width / 2, y + down, 1, 1).data.slice(0, 3)]
    })
  }, data, selector, below)
}

// ## The checks

const glazes = {
  i: [253, 244, 220], g: [245, 185, 46], v: [220, 61, 31], j: [47, 154, 104],
  l: [29, 90, 160], s: [165, 219, 232], k: [43, 36, 32], "#": [148, 39, 208],
}
const carp = "ssssssss ssvvssss svvvvssv vkvvvvvv vvvvvvvv sggvvssv sssgssss llllllll"

const brightness = ([red, green, blue]) => 0.3 * red + 0.6 * green + 0.1 * blue

// The places in the row of the glazes that have a line round them, which shows against the dialog.
async function outlined() {
  const [behind] = await colorsOf(".workshop h2", 4)
  const below = await colorsOf(".glazes button", 3)
  return [...below.keys()].filter((at) => Math.abs(brightness(below[at]) - brightness(behind)) > 128)
}

async function checkWorkshop() {
  const edict = [...carp.replaceAll(" ", "")].map((letter) => glazes[letter])
  assert.deepEqual(await colorsOf(".glazes button"), Object.values(glazes))
  assert.deepEqual(await colorsOf(".draft button"), edict)
  assert.deepEqual(await outlined(), [2])

  await click("jade")
  await click("Row 1, column 1")
  assert.deepEqual(await colorsOf(".draft button"), [glazes.j, ...edict.slice(1)])
  assert.deepEqual(await outlined(), [3])
}

// A color that the page's code sets, and not its style sheet, stands for a glaze or a route.
function meaningfulColors() {
  return inPage(() =>
    [...document.querySelectorAll('[style*="rgb("], [fill]')].flatMap((element) => {
      const names = [...element.style].filter((name) => name.endsWith("color"))
      if (element.hasAttribute("fill")) names.push("fill")
      const shown = getComputedStyle(element)
      return names.map((name) => `${element.classList} ${name} ${shown.getPropertyValue(name)}`)
    })
  )
}

async function checkMeaningfulColors(scheme) {
  await setTheme(scheme, "none")
  await settle()
  const usual = await meaningfulColors()
  await setTheme(scheme, "active")
  await settle()
  const forced = await meaningfulColors()
  assert.ok(usual.length >= 8 + 64 * 4)
  assert.deepEqual(new Set(usual.filter((color, at) => color !== forced[at])), new Set())
}

try {
  const { targetId } = await send("Target.createTarget", { url: "about:blank" })
  ;({ sessionId } = await send("Target.attachToTarget", { targetId, flatten: true }))
  const screen = { width: 1328, height: 720, deviceScaleFactor: 1, mobile: false }
  await send("Emulation.setDeviceMetricsOverride", screen)
  for (const scheme of ["light", "dark"]) {
    console.log(`in a ${scheme} theme`)
    await setTheme(scheme, "active")
    await send("Page.navigate", { url: `http://127.0.0.1:${server.address().port}/` })
    await click("Lay your own edict")
    await checkMeaningfulColors(scheme)
    await checkWorkshop()
  }
} finally {
  sessionId = undefined
  const closed = once(chromium, "exit")
  send("Browser.close")
  await closed
  server.close()
  await rm(profile, { recursive: true, maxRetries: 5 })
}
