#!/usr/bin/env node
// Longer descriptions don't slow a move's preview, by pointer or by keys. It counts the processor
// time that the page takes, which a busy machine changes much less than the time on the clock.
import assert from "node:assert/strict"
import { Browser } from "./browser.mjs"
import { appsFile, outlineFile } from "./catalogs.mjs"

const tab = await new Browser().openTab()
await tab.send("Performance.enable", { timeDomain: "threadTicks" })

// The dots would otherwise be flying while a step is timed.
await tab.send("Emulation.setEmulatedMedia", {
  features: [{ name: "prefers-reduced-motion", value: "reduce" }],
})

async function millisecondsUsed() {
  await tab.run(() => new Promise(done => requestAnimationFrame(() => setTimeout(done))))
  const { metrics } = await tab.send("Performance.getMetrics")
  return 1000 * metrics.find(metric => metric.name === "ThreadTime").value
}

// The median of 15 steps, each of which has to preview another place.
async function timeSteps(step) {
  const destination = () => document.querySelector(".destination")?.innerText
  const times = []
  for (let number = 0; number < 15; number++) {
    const [shown, began] = [await tab.run(destination), await millisecondsUsed()]
    await step(number)
    times.push(await millisecondsUsed() - began)
    assert(![shown, undefined].includes(await tab.run(destination)), "a step previewed nothing new")
  }
  return times.sort((a, b) => a - b)[7]
}

async function timeDrag() {
  const rows = await tab.run(() => [...document.querySelectorAll(".outline-row")].map(row => {
    const box = row.getBoundingClientRect()
    return { x: box.x + 120, y: box.y + box.height / 2 }
  }))
  const mouse = (type, point) =>
    tab.send("Input.dispatchMouseEvent", { type, ...point, button: "left", clickCount: 1 })

  await mouse("mousePressed", rows[1])
  await mouse("mouseMoved", rows[0])
  const time = await timeSteps(number => mouse("mouseMoved", rows[9 + number % 8]))
  for (const type of ["mouseMoved", "mouseReleased"]) await mouse(type, { x: 700, y: 400 })
  return time
}

async function timeKeys() {
  const press = (key, modifiers) => tab.send("Input.dispatchKeyEvent", { type: "keyDown", key, modifiers })
  const altAndShift = 9
  await tab.run(() => document.querySelector("[data-shelf='1']").click())
  await tab.run(() => document.querySelector(".outline-rows[tabindex='0'], .outline-rows [tabindex='0']").focus())
  const time = await timeSteps(() => press("ArrowDown", altAndShift))
  for (const _ of ["the move", "the category"]) await press("Escape")
  return time
}

// With every category at the top, each is asked about every app.
const outlines = { nested: outlineFile(25), flat: outlineFile(175) }

async function timeMoves(length) {
  await tab.openFile("csv", appsFile(3000, length))
  const times = {}
  for (const [shape, file] of Object.entries(outlines)) {
    await tab.openFile("json", file)
    times[`a drag in a ${shape} outline`] = await timeDrag()
    times[`a key in a ${shape} outline`] = await timeKeys()
  }
  return times
}

const [short, long] = [await timeMoves(130), await timeMoves(4000)]
for (const move in short) {
  console.log(`${move}: ${short[move].toFixed(0)} ms, and ${long[move].toFixed(0)} with long descriptions`)
}

assert.deepEqual(Object.keys(short).filter(move => long[move] > 1.5 * short[move]), [])
process.exit(0)
