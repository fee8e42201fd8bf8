#!/usr/bin/env node
// An update, or its Undo, is whole or absent in every tab at every moment: when the browser refuses
// just one of its writes, when it's killed, and when another tab acts at the same time.
import assert from "node:assert/strict"
import { setTimeout as sleep } from "node:timers/promises"
import { Browser } from "./browser.mjs"
import { appsFile, gamesAndMusic } from "./catalogs.mjs"

// The counts of Unsorted, Games, Chess and Music. The update has two new games, keeps two apps in
// Music and drops a gone app's pin, so either half of it alone would give other counts.
const [before, after] = ["0 0 0 3", "0 2 0 2"]
const oldApps = "name,tags\nCedar,audio\nDogwood,audio\nElm,tool"
const newApps = "name,tags\nCedar,game\nDogwood,game\nFir,game\nGum,game"

// Notes each set of counts that the page shows, however briefly.
function watchCounts() {
  window.counts = () => [...document.querySelectorAll(".plank .count")].map(it => it.textContent).join(" ")
  window.seen = new Set()
  new MutationObserver(() => counts() && seen.add(counts()))
    .observe(document, { subtree: true, childList: true, characterData: true })
}

let browser = new Browser()
const openTab = () => browser.openTab({ setUp: watchCounts })
let [tab, other] = [await openTab(), await openTab()]

async function startOver() {
  await tab.openFile("csv", oldApps)
  await tab.openFile("json", JSON.stringify({ ...JSON.parse(gamesAndMusic), pins: { Elm: 3 } }))
  for (const each of [tab, other]) {
    await each.until(wanted => counts() === wanted, before)
    await each.run(() => seen.clear())
  }
}

async function choose(inTab) {
  await inTab.chooseFile("csv", newApps)
  for (const label of ["Gone", "Drop the pin of Elm", "Moved", "Keep all"]) await inTab.click(label)
}

// A new tab shows what's saved.
async function expectEverywhere(wanted) {
  const fresh = await openTab()
  for (const each of [tab, other, fresh]) {
    await each.until(wanted => counts() === wanted, wanted)
    assert.deepEqual((await each.run(() => [...seen])).filter(it => it !== before && it !== after), [])
  }
  await fresh.send("Page.close")
}

async function crash() {
  await browser.crash()
  browser = new Browser()
  tab = await openTab()
  other = await openTab()
}

const refusals = ["full apps", "full outline", "full transaction"]
await startOver()
await choose(tab)
for (const fault of refusals) {
  await tab.setFault(fault)
  await assert.rejects(tab.accept(), /couldn't keep the update/)
  await tab.shows("2 kept by a pin")
  assert.equal(await tab.run(() => document.querySelectorAll("[role=alert]").length), 1)
  await expectEverywhere(before)
}

await tab.setFault(null)
await tab.accept()
await expectEverywhere(after)

for (const fault of refusals) {
  await tab.setFault(fault)
  await tab.click("Undo")
  await tab.shows("the update wasn't undone")
  await tab.closeToasts()
  await expectEverywhere(after)
}

// Killed in the middle of Undo.
await tab.setFault("stalled write")
await tab.click("Undo")
await tab.untilStalled()
await crash()
await expectEverywhere(after)

// A crash ends the history, so the old apps are opened again, and their outline.
await startOver()

// Killed as soon as it says that it's done.
await choose(tab)
await tab.accept()
await tab.click("Undo")
await tab.shows("The update was undone.")
await crash()
await expectEverywhere(before)

// An edit in another tab while the apps are being written is kept, and so is the update. An edit in
// this tab has to wait.
const setLimit = (inTab, limit) => inTab.run(limit => {
  const field = document.querySelector(".limit-field input")
  field.value = limit
  for (const type of ["input", "change"]) field.dispatchEvent(new Event(type, { bubbles: true }))
}, limit)

await choose(tab)
await tab.accept()
await tab.setFault("stalled write")
await tab.click("Undo")
await tab.untilStalled()
await setLimit(tab, 8)
await tab.shows("The apps are still being saved.")
await setLimit(other, 7)
await sleep(200)
await tab.setFault(null)
await expectEverywhere(before)
for (const each of [tab, other]) await each.shows("Limit of 7")

// Of two updates at once, the second is worked out again, and not taken.
await choose(tab)
await other.chooseFile("csv", appsFile(5, 100))
await tab.setFault("stalled write")
await tab.click("Accept")
await tab.untilStalled()
await other.click("Accept")
await tab.setFault(null)
await other.shows("this review has been worked out again")
await crash()
await expectEverywhere(after)

process.exit(0)
