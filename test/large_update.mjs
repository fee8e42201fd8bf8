#!/usr/bin/env node
// The largest catalog can be reviewed with every app changed, and its update outlasts a crash.
import assert from "node:assert/strict"
import { Browser } from "./browser.mjs"
import { appsFile, gamesAndMusic } from "./catalogs.mjs"

async function timed(name, step) {
  const began = Date.now()
  await step()
  console.log(`${name}: ${Date.now() - began} ms`)
}

// The text of each download, which is kept in the page instead of being saved.
async function downloads() {
  await tab.run(() => {
    window.files = []
    URL.createObjectURL = file => (files.push(file), "#")
    HTMLAnchorElement.prototype.click = () => {}
  })
  for (const label of ["Files", "Download apps", "Download outline", "Close"]) await tab.click(label)
  return tab.run(() => Promise.all(files.map(file => file.text())))
}

const scrollToLast = () => tab.until(() => {
  const rows = document.querySelector(".review-rows")
  rows.scrollTop = rows.scrollHeight
  const last = [...rows.querySelectorAll(".app-name")].find(it => it.textContent === "App 2999")
  return last?.getBoundingClientRect().bottom <= rows.getBoundingClientRect().bottom
})

let browser = new Browser()
let tab = await browser.openTab()
await tab.openFile("json", gamesAndMusic)
await timed("open", () => tab.openFile("csv", appsFile(3000, 4000, "audio")))
const before = await downloads()

await timed("review", () => tab.chooseFile("csv", appsFile(3000, 4000, "game")))
await tab.shows("Moved 3,000")
await scrollToLast()
await timed("keep one", async () => {
  await tab.click("Keep App 2999")
  await tab.shows("3,000 → 1")
})
await timed("keep all", async () => {
  await tab.click("Keep all")
  await tab.shows("No shelf's count would change.")
})
await timed("accept", () => tab.accept())
const after = await downloads()
assert.equal(after[0].match(/,game,Music,yes\r?$/gm).length, 3000)

await timed("undo", async () => {
  await tab.click("Undo")
  await tab.shows("The update was undone.")
})
assert((await downloads()).every((text, at) => text === before[at]), "Undo left other downloads")

await tab.click("Redo")
await tab.shows("The update was redone.")
await browser.crash()
browser = new Browser()
tab = await browser.openTab()
assert((await downloads()).every((text, at) => text === after[at]), "a crash left other downloads")

// Now every app is gone and pinned, and each could hand its pin to any of as many new ones.
await timed("review of renamed apps", () => tab.chooseFile("csv", appsFile(3000, 4000).replaceAll("App ", "Renamed ")))
await timed("gone list", async () => {
  await tab.click("Gone")
  await scrollToLast()
})
await timed("hand a pin", async () => {
  await tab.run(() => document.querySelector("[aria-label='Hand the pin of App 2999 to']").focus())
  await tab.send("Input.insertText", { text: "Renamed 2999" })
  await tab.until(() => document.querySelectorAll(".review [role=option]").length === 1)
  await tab.send("Input.dispatchKeyEvent", { type: "keyDown", key: "Enter" })
  await tab.shows("Handed to Renamed 2999")
})

process.exit(0)
