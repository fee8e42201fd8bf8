#!/usr/bin/env node
// Whatever keeps the saved apps from being read as the page loads, and whichever apps it shows in
// their place, no category is deleted as empty until they can be read again.
import assert from "node:assert/strict"
import { Browser } from "./browser.mjs"
import { gamesAndMusic } from "./catalogs.mjs"

// Each tab takes its fault from the browser's storage as it loads.
function setUp() {
  window.texts = selector => [...document.querySelectorAll(selector)].map(it => it.textContent)
  window.fault = localStorage.fault

  for (const [owner, method] of [[IDBFactory, "open"], [IDBDatabase, "transaction"]]) {
    const original = owner.prototype[method]
    owner.prototype[method] = function (...values) {
      if (fault === method) throw new DOMException("It's broken.", "UnknownError")
      return original.apply(this, values)
    }
  }
}

const browser = new Browser()
const first = await browser.openTab(setUp)
const store = (key, text) =>
  first.run((key, text) => text ? localStorage.setItem(key, text) : localStorage.removeItem(key), key, text)
const shows = (tab, selector, wanted) =>
  tab.until((selector, wanted) => texts(selector).join(", ") === wanted, selector, wanted)

// Only Chess is empty. Neither the sample nor the older version's app has the tag "mine".
const outline = gamesAndMusic.replace("audio", "mine")
await first.openFile("csv", "name,tags\nBirch,game\nDogwood,mine")

// A crash can bring back what an older version saved, long after other apps have been opened.
const olderApps = JSON.stringify([{ id: "1", name: "Elm", description: "", tags: ["game"] }])

for (const fault of ["open", "transaction"]) {
  for (const older of [null, olderApps, olderApps.slice(0, 20)]) {
    console.log(`${fault} fails, and an older version left ${older}`)
    await first.openFile("json", outline)
    await store("apps", older)
    await store("fault", fault)
    const tab = await browser.openTab(setUp)
    await store("fault", null)

    await tab.click("Delete empty categories")
    await tab.until(() => !!document.querySelector(".sweep"))
    await tab.run(() => document.querySelector(".sweep .danger")?.click())
    await tab.until(() => /saved apps can't be read|Deleted/.test(document.body.innerText))
    assert.deepEqual(await tab.run(() => texts(".outline-row .name")), ["All apps", "Games", "Chess", "Music"])
    await tab.click("Close")

    await tab.run(() => { window.fault = null })
    await tab.click("Delete empty categories")
    await shows(tab, ".going li", "Games › Chess")
    await tab.click("Delete 1")
    await shows(first, ".outline-row :is(.name, .count)", "All apps, 2, Games, 1, Music, 1")
    await tab.send("Page.close")
  }
}

process.exit(0)
