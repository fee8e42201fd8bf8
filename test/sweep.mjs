#!/usr/bin/env node
// Deleting the empty categories never takes one that another tab's update has just filled, and it
// works on the largest catalog.
import assert from "node:assert/strict"
import { Browser } from "./browser.mjs"
import { appsFile, gamesAndMusic, outlineFile } from "./catalogs.mjs"

const browser = new Browser()
const [tab, other] = [await browser.openTab(), await browser.openTab()]

async function expectShelves(wanted) {
  const fresh = await browser.openTab()
  for (const each of [tab, other, fresh]) await each.untilRows(wanted)
  await fresh.send("Page.close")
}

// The update changes no pin, so the saved outline gives no sign of it.
const oldApps = "name,tags\nBirch,game\nDogwood,tool"
const newApps = "name,tags\nBirch,game\nDogwood,audio"
const updated = "All apps, 2, Games, 1, Chess, 0, Music, 1"

async function startOver() {
  await tab.closeToasts()
  await tab.openFile("csv", oldApps)
  await tab.openFile("json", gamesAndMusic)
  await expectShelves("All apps, 2, Games, 1, Chess, 0, Music, 0")
  await tab.click("Delete empty categories")
  await tab.untilTexts(".going li", "Games › Chess, Music")
}

// The saved apps can't be read, and then this tab doesn't hear that they've changed.
await startOver()
await tab.setFault("broken transaction")
await tab.click("Delete 2")
await tab.shows("couldn't read the saved apps, so nothing was deleted")
await tab.setFault("deaf")
await other.openFile("csv", newApps)
await tab.untilTexts(".going li", "Games › Chess, Music")
await tab.click("Delete 2")
await tab.shows("have changed, so nothing was deleted")
await tab.untilTexts(".going li", "Games › Chess")
await tab.setFault(null)
await expectShelves(updated)
await tab.click("Delete 1")
await expectShelves("All apps, 2, Games, 1, Music, 1")

// The other tab is in the middle of writing them.
await startOver()
await other.chooseFile("csv", newApps)
await other.setFault("stalled write")
await other.click("Accept")
await other.untilStalled()
await tab.click("Delete 2")
await other.setFault(null)
await tab.shows("have changed, so nothing was deleted")
await expectShelves(updated)
await tab.click("Cancel")

// Cancel still works while the deletion waits, here for an update that comes to nothing.
await other.chooseFile("csv", oldApps)
await other.setFault("stalled write")
await other.click("Accept")
await other.untilStalled()
await tab.click("Delete empty categories")
await tab.click("Delete 1")
await tab.click("Cancel")
await other.setFault("aborted write")
await other.shows("couldn't keep the update")
await other.click("Cancel")
await expectShelves(updated)

async function filled() {
  const [planks, counts] = [await tab.texts(".plank"), await tab.texts(".plank .count")]
  return planks.filter((_, at) => counts[at] !== "0")
}

await tab.openFile("csv", appsFile(3000, 4000))
await tab.openFile("json", outlineFile(25))
const before = await filled()
let began = Date.now()
await tab.click("Delete empty categories")
const going = (await tab.texts(".going li")).length
console.log(`list ${going}: ${Date.now() - began} ms`)
began = Date.now()
await tab.click(`Delete ${going}`)
await tab.shows(`Deleted ${going} empty categories.`)
console.log(`delete: ${Date.now() - began} ms`)
assert.equal((await tab.texts(".plank")).length, 176 - going)
assert.deepEqual(await filled(), before)

process.exit(0)
