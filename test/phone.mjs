#!/usr/bin/env node
// Plays the built page in Chromium's emulation of a phone. A page test can't do this, since it
// finishes every animation before it looks, and a phone widens the page while one is running.
import assert from "node:assert/strict"
import { spawn } from "node:child_process"
import { once } from "node:events"
import { mkdtempSync, readFile, rmSync } from "node:fs"
import { createServer } from "node:http"
import { tmpdir } from "node:os"
import { extname, join } from "node:path"
import { setTimeout as sleep } from "node:timers/promises"

const solution =
  "anchors-red>Bells,blue anchors-blue>Delays,blue bells-red>Anchors,blue bells-blue>Clocks,blue " +
  "delays-red>Etiquette,blue delays-blue>Anchors,red etiquette-blue>Fog,red fog-blue>Ink,blue " +
  "gardens-red>Hats,blue gardens-blue>Delays,red hats-red>Etiquette,red hats-blue>Ink,blue " +
  "ink-red>Fog,blue ink-blue>Hats,red"

const types = { ".html": "text/html", ".js": "text/javascript", ".css": "text/css", ".svg": "image/svg+xml" }

const server = createServer((request, response) => {
  const path = new URL(request.url, "http://localhost").pathname.replace(/\/$/, "/index.html")
  readFile(join(process.env.SITE, path), (error, body) => {
    response.writeHead(error ? 404 : 200, { "content-type": types[extname(path)] ?? "text/plain" }).end(body)
  })
}).listen(0, "127.0.0.1")

// Chromium won't start as root with its own sandbox.
const profile = mkdtempSync(join(tmpdir(), "phone-"))
const flags = ["--headless", "--remote-debugging-pipe", `--user-data-dir=${profile}`]
if (process.getuid() === 0) flags.push("--no-sandbox")
const chromium = spawn(process.env.CHROME_PATH ?? "chromium", flags, {
  stdio: ["ignore", "ignore", "ignore", "pipe", "pipe"],
})

const waiting = new Map()
let calls = 0
let unread = ""

chromium.stdio[4].setEncoding("utf8").on("data", text => {
  const messages = (unread + text).split("\0")
  unread = messages.pop()
  for (const reply of messages.map(message => JSON.parse(message))) waiting.get(reply.id)?.(reply)
})

async function call(method, params = {}, sessionId) {
  const id = ++calls
  chromium.stdio[3].write(JSON.stringify({ id, method, params, sessionId }) + "\0")
  const { error, result } = await new Promise(resolve => waiting.set(id, resolve))
  assert.equal(error, undefined)
  return result
}

// Opens junior-1 with nothing saved.
async function openPhone(width, height) {
  const { browserContextId } = await call("Target.createBrowserContext")
  const { targetId } = await call("Target.createTarget", { url: "about:blank", browserContextId })
  const { sessionId } = await call("Target.attachToTarget", { targetId, flatten: true })
  const send = (method, params) => call(method, params, sessionId)

  async function run(code, argument) {
    const expression = `(${code})(${JSON.stringify(argument)})`
    const answer = await send("Runtime.evaluate", { expression, returnByValue: true, awaitPromise: true })
    assert.equal(answer.exceptionDetails?.exception.description, undefined)
    return answer.result.value
  }

  async function waitFor(selector) {
    for (let tries = 0; !(await run(it => !!document.querySelector(it), selector)); tries++) {
      assert.ok(tries < 400, `${selector} never came`)
      await sleep(50)
    }
  }

  // Taps the middle of the element, wherever that is on the screen now.
  async function tap(selector) {
    const point = await run(it => {
      const { x, y, width, height } = document.querySelector(it).getBoundingClientRect()
      return { x: x + width / 2 - visualViewport.offsetLeft, y: y + height / 2 - visualViewport.offsetTop }
    }, selector)

    await send("Input.dispatchTouchEvent", { type: "touchStart", touchPoints: [point] })
    await send("Input.dispatchTouchEvent", { type: "touchEnd", touchPoints: [] })

    // Any sooner, and the next tap could make this a double tap.
    await sleep(400)
  }

  await send("Emulation.setDeviceMetricsOverride", { width, height, deviceScaleFactor: 1, mobile: true })
  await send("Emulation.setTouchEmulationEnabled", { enabled: true })
  await send("Emulation.setEmulatedMedia", { features: [{ name: "prefers-reduced-motion", value: "no-preference" }] })
  await send("Page.navigate", { url: `http://127.0.0.1:${server.address().port}/?case=junior-1` })
  await waitFor(".slip")
  return { run, waitFor, tap }
}

async function closeCaseAndGoOn(width, height) {
  const phone = await openPhone(width, height)
  for (const rule of solution.split(" ")) {
    const [cell, office, seal] = rule.split(/[>,]/)
    await phone.run(id => document.getElementById(id).scrollIntoView({ block: "center" }), `rule-${cell}`)
    await phone.tap(`#rule-${cell}`)
    for (const label of [`Send to ${office}`, `Reseal in ${seal}`]) {
      await phone.waitFor(`[aria-label="${label}"][aria-pressed=false]`)
      await phone.tap(`[aria-label="${label}"]`)
    }
  }

  await phone.waitFor("#certificate")
  await sleep(3000)
  assert.equal(await phone.run(() => innerWidth), width, "the closed case's page isn't as wide as the screen")
  await phone.tap("#certificate .primary")
  await phone.waitFor("main:not(:has(#certificate))")
  assert.equal(await phone.run(() => location.search), "?case=junior-2")
}

// Each animation, as it starts, is stepped through from end to end, and must never widen the page.
async function checkAnimations(width, height) {
  const phone = await openPhone(width, height)
  const presses = solution.split(" ").flatMap(rule => {
    const [cell, office, seal] = rule.split(/[>,]/)
    return [`#rule-${cell}`, `[aria-label="Send to ${office}"]`, `[aria-label="Reseal in ${seal}"]`]
  })

  presses.push("#rule-clocks-red", `[aria-label="Send a test letter"]`, "#help", "dialog header button", "#docket")
  const frames = await phone.run(async selectors => {
    const seen = []
    for (const selector of selectors) {
      document.querySelector(selector).click()
      await new Promise(requestAnimationFrame)
      const animations = document.getAnimations()
      const names = animations.flatMap(it => it.animationName ?? [])
      for (let tenths = 0; tenths <= 10; tenths++) {
        for (const it of animations) it.currentTime = (it.effect.getComputedTiming().endTime * tenths) / 10
        seen.push({ names, pageWidth: document.documentElement.scrollWidth })
      }
    }

    return seen
  }, presses)

  await phone.waitFor("#certificate")
  assert.ok(frames.some(frame => frame.names.includes("thump")), "no stamp was animated")
  for (const { names, pageWidth } of frames) {
    assert.equal(pageWidth, width, `the page widens during ${[...new Set(names)].join(" and ")}`)
  }
}

try {
  await once(server, "listening")
  for (const [width, height] of [[320, 480], [360, 640], [412, 783], [760, 1000], [844, 390], [1180, 820]]) {
    await checkAnimations(width, height)
  }

  await Promise.all([closeCaseAndGoOn(390, 760), closeCaseAndGoOn(360, 640)])
} finally {
  server.close()
  await Promise.all([once(chromium, "exit"), call("Browser.close")])
  rmSync(profile, { recursive: true, maxRetries: 5 })
}
