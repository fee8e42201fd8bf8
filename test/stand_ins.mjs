#!/usr/bin/env node
// Whatever keeps the saved apps from being read as the page loads, and whichever apps it shows in
// their place, no category is deleted as empty until they can be read again.
import assert from "node:assert/strict"
import { Browser } from "./browser.mjs"
import { gamesAndMusic } from "./catalogs.mjs"

const browser = new Browser()
const first = await browser.openTab()
const storeOlderApps = text =>
  first.run(text => text ? localStorage.setItem("apps", text) : localStorage.removeItem("apps"), text)

// Only Chess is empty. Neither the sample nor the older version's app has the tag "mine".
const outline = gamesAndMusic.replace("audio", "mine")
await first.openFile("csv", "name,tags\nBirch,game\nDogwood,mine")

// A crash can bring back what an older version saved, long after other apps have been opened.
const olderApps = JSON.stringify([{ id: "1", name: "Elm", description: "", tags: ["game"] }])

for (const fault of ["broken open", "broken transaction"]) {
  for (const older of [null, olderApps, olderApps.slice(0, 20)]) {
    console.log(`${fault}, and an older version left ${older}`)
    await first.openFile("json", outline)
    await storeOlderApps(older)
    const tab = await browser.openTab({ fault })

    await tab.click("Delete empty categories")
    await tab.until(() => !!document.querySelector(".sweep"))
    await tab.run(() => document.querySelector(".sweep .danger")?.click())
    await tab.until(() => /saved apps can't be read|Deleted/.test(document.body.innerText))
    assert.deepEqual(await tab.texts(".outline-row .name"), ["All apps", "Games", "Chess", "Music"])
    await tab.click("Close")

    await tab.setFault(null)
    await tab.click("Delete empty categories")
    await tab.untilTexts(".going li", "Games › Chess")
    await tab.click("Delete 1")
    await first.untilRows("All apps, 2, Games, 1, Music, 1")
    await tab.send("Page.close")
  }
}

process.exit(0)
