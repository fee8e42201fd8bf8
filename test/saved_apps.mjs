#!/usr/bin/env node
// The largest catalog outlasts a crash, no other shows while it loads, and two tabs that open apps
// at once end up with the same ones, even if the browser drops some of the events between them.
import assert from "node:assert/strict"
import { Browser } from "./browser.mjs"
import { appsFile } from "./catalogs.mjs"

const source = () => document.querySelector(".source").innerText

// Notes each state that the page passes through, however briefly.
function watchPage() {
  window.states = new Set()
  new MutationObserver(() => {
    const status = document.querySelector(".loading, .source")?.textContent
    const isUsable = !!document.querySelector(".outline-row, .finding, input, button:enabled")
    if (status || isUsable) states.add(`${status}, ${isUsable ? "with" : "without"} controls`)
  }).observe(document, { subtree: true, childList: true, characterData: true, attributes: true })
}

let browser = new Browser()
let tab = await browser.openTab()
await tab.openFile("csv", appsFile(3000, 4000))
assert(await tab.run(() => document.body.innerText.includes("Sorted 3,000 apps.")))
await browser.crash()

browser = new Browser()
tab = await browser.openTab({ setUp: watchPage })
assert.deepEqual(await tab.run(() => [...states]), [
  "Loading the apps…, without controls",
  "3,000 apps, with controls",
])

// If the other tab's update lands first, this one's review is worked out again, and has to be
// accepted again.
async function update(inTab, count) {
  await inTab.chooseFile("csv", appsFile(count, 100))
  await inTab.click("Accept")
  await inTab.until(() => {
    document.querySelector(".review:has(.alert.warning) .primary")?.click()
    return !document.querySelector(".review")
  })
}

const other = await browser.openTab()
for (const count of [10, 20, 30]) {
  await Promise.all([update(tab, count), update(other, count + 1)])
  const kept = await (await browser.openTab()).run(source)
  assert([`${count} apps`, `${count + 1} apps`].includes(kept), kept)
  for (const each of [tab, other]) {
    await each.until(text => document.querySelector(".source").innerText === text, kept)
  }
}

// Chromium doesn't tell a tab of a change to a key that it has only just written itself. The race
// above seldom falls out that way, so these tabs never hear of a key that they've written.
function missOwnKeys() {
  const written = new Set()
  const { setItem } = Storage.prototype
  Storage.prototype.setItem = function (key, text) {
    written.add(key)
    setItem.call(this, key, text)
  }
  addEventListener("storage", event => written.has(event.key) && event.stopImmediatePropagation(), true)
}

const first = await browser.openTab({ setUp: missOwnKeys })
const second = await browser.openTab({ setUp: missOwnKeys })
const keys = () => first.run(() => Object.keys(localStorage).sort())
const keysBefore = await keys()
for (const [writer, reader, count] of [[first, second, 40], [second, first, 41], [first, second, 42]]) {
  await writer.openFile("csv", appsFile(count, 100))
  await reader.until(text => document.querySelector(".source").innerText === text, `${count} apps`)
}

// Apps that are opened over the sample have no review, and are saved another way.
await second.click("Files")
await second.click("Use the sample apps")
await second.shows("Go back to the sample apps?")
await second.run(() => document.querySelector("dialog.confirm .danger").click())
await first.shows("all made up")
await first.openFile("csv", appsFile(43, 100))
await second.until(() => document.querySelector(".source").innerText === "43 apps")
assert.deepEqual(await keys(), keysBefore)

process.exit(0)
