#!/usr/bin/env node
// Deleting the empty categories never takes one that another tab's update has just filled, and it
// works on the largest catalog.
import assert from "node:assert/strict"
import { Browser } from "./browser.mjs"
import { appsFile, gamesAndMusic, outlineFile } from "./catalogs.mjs"

// Lets a tab be deaf to the others, fail to read its apps, or stall and then give up as it writes them.
function setUp() {
  window.texts = selector => [...document.querySelectorAll(selector)].map(it => it.textContent)
  addEventListener("storage", event => window.fault === "deaf" && event.stopImmediatePropagation(), true)

  const { transaction } = IDBDatabase.prototype
  IDBDatabase.prototype.transaction = function (...values) {
    if (window.fault === "database") throw new DOMException("It's broken.", "UnknownError")
    return transaction.apply(this, values)
  }

  const { put } = IDBObjectStore.prototype
  IDBObjectStore.prototype.put = function (record) {
    const stall = () => {
      window.isStalled = window.fault === "stall"
      if (isStalled) this.count().onsuccess = stall
      if (window.fault === "abort") this.transaction.abort()
    }
    if (record.key === "apps.json") stall()
    return put.call(this, record)
  }
}

const browser = new Browser()
const [tab, other] = [await browser.openTab(setUp), await browser.openTab(setUp)]

const setFault = (inTab, fault) => inTab.run(fault => { window.fault = fault }, fault)
const shows = (inTab, selector, wanted) =>
  inTab.until((selector, wanted) => texts(selector).join(", ") === wanted, selector, wanted)

async function expectShelves(wanted) {
  const fresh = await browser.openTab(setUp)
  for (const each of [tab, other, fresh]) await shows(each, ".outline-row :is(.name, .count)", wanted)
  await fresh.send("Page.close")
}

// The update changes no pin, so the saved outline gives no sign of it.
const oldApps = "name,tags\nBirch,game\nDogwood,tool"
const newApps = "name,tags\nBirch,game\nDogwood,audio"
const updated = "All apps, 2, Games, 1, Chess, 0, Music, 1"

async function startOver() {
  await tab.run(() => document.querySelectorAll(".toast button").forEach(it => it.click()))
  await tab.openFile("csv", oldApps)
  await tab.openFile("json", gamesAndMusic)
  await expectShelves("All apps, 2, Games, 1, Chess, 0, Music, 0")
  await tab.click("Delete empty categories")
  await shows(tab, ".going li", "Games › Chess, Music")
}

// The saved apps can't be read, and then this tab doesn't hear that they've changed.
await startOver()
await setFault(tab, "database")
await tab.click("Delete 2")
await tab.shows("couldn't read the saved apps, so nothing was deleted")
await setFault(tab, "deaf")
await other.openFile("csv", newApps)
await shows(tab, ".going li", "Games › Chess, Music")
await tab.click("Delete 2")
await tab.shows("have changed, so nothing was deleted")
await shows(tab, ".going li", "Games › Chess")
await setFault(tab, null)
await expectShelves(updated)
await tab.click("Delete 1")
await expectShelves("All apps, 2, Games, 1, Music, 1")

// The other tab is in the middle of writing them.
await startOver()
await other.chooseFile("csv", newApps)
await setFault(other, "stall")
await other.click("Accept")
await other.until(() => window.isStalled)
await tab.click("Delete 2")
await setFault(other, null)
await tab.shows("have changed, so nothing was deleted")
await expectShelves(updated)
await tab.click("Cancel")

// Cancel still works while the deletion waits, here for an update that comes to nothing.
await other.chooseFile("csv", oldApps)
await setFault(other, "stall")
await other.click("Accept")
await other.until(() => window.isStalled)
await tab.click("Delete empty categories")
await tab.click("Delete 1")
await tab.click("Cancel")
await setFault(other, "abort")
await other.shows("couldn't keep the update")
await other.click("Cancel")
await expectShelves(updated)

await tab.openFile("csv", appsFile(3000, 4000))
await tab.openFile("json", outlineFile(25))
const filled = () => tab.run(() => texts(".plank").filter((_, at) => texts(".plank .count")[at] !== "0"))
const before = await filled()
let began = Date.now()
await tab.click("Delete empty categories")
const going = await tab.run(() => texts(".going li").length)
console.log(`list ${going}: ${Date.now() - began} ms`)
began = Date.now()
await tab.click(`Delete ${going}`)
await tab.shows(`Deleted ${going} empty categories.`)
console.log(`delete: ${Date.now() - began} ms`)
assert.equal(await tab.run(() => texts(".plank").length), 176 - going)
assert.deepEqual(await filled(), before)

process.exit(0)
