#!/usr/bin/env node
// The largest catalog outlasts a crash, no other shows while it loads, and two tabs that open apps
// at once end up with the same ones.
import assert from "node:assert/strict"
import { Browser } from "./browser.mjs"
import { appsFile } from "./catalogs.mjs"

const source = () => document.querySelector(".source").innerText

// Notes each state that the page passes through, however briefly.
function watchPage() {
  window.states = new Set()
  new MutationObserver(() => {
    const status = document.querySelector(".loading, .source")?.textContent
    const isUsable = !!document.querySelector(".outline-row, .finding, input, button:enabled")
    if (status || isUsable) states.add(`${status}, ${isUsable ? "with" : "without"} controls`)
  }).observe(document, { subtree: true, childList: true, characterData: true, attributes: true })
}

let browser = new Browser()
let tab = await browser.openTab()
await tab.openFile("csv", appsFile(3000, 4000))
assert(await tab.run(() => document.body.innerText.includes("Sorted 3,000 apps.")))
await browser.crash()

browser = new Browser()
tab = await browser.openTab(watchPage)
assert.deepEqual(await tab.run(() => [...states]), [
  "Loading the apps…, without controls",
  "3,000 apps, with controls",
])

// If the other tab's update lands first, this one's review is worked out again, and has to be
// accepted again.
async function update(inTab, count) {
  await inTab.chooseFile("csv", appsFile(count, 100))
  await inTab.click("Accept")
  await inTab.until(() => {
    document.querySelector(".review:has(.alert.warning) .primary")?.click()
    return !document.querySelector(".review")
  })
}

const other = await browser.openTab()
for (const count of [10, 20, 30]) {
  await Promise.all([update(tab, count), update(other, count + 1)])
  const kept = await (await browser.openTab()).run(source)
  assert([`${count} apps`, `${count + 1} apps`].includes(kept), kept)
  for (const each of [tab, other]) {
    await each.until(text => document.querySelector(".source").innerText === text, kept)
  }
}

process.exit(0)
