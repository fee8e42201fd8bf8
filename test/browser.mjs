// Drives the built site in Chromium, for the scripts beside this file. A page test can't kill the
// browser, look at the page while it loads, or time it.
import assert from "node:assert/strict"
import { spawn } from "node:child_process"
import { once } from "node:events"
import fs from "node:fs"
import http from "node:http"
import os from "node:os"
import path from "node:path"
import { setTimeout as sleep } from "node:timers/promises"
import { faults, installFaults } from "./faults.mjs"

const folder = fs.mkdtempSync(path.join(os.tmpdir(), "categories-"))
const running = new Set()

process.on("exit", () => {
  for (const chromium of running) process.kill(-chromium.pid, "SIGKILL")
  fs.rmSync(folder, { recursive: true, force: true, maxRetries: 10 })
})

for (const signal of ["SIGINT", "SIGTERM"]) process.on(signal, () => process.exit(1))
setTimeout(() => { throw new Error("the script took over five minutes") }, 300_000)

const server = http.createServer((request, response) => {
  const name = request.url === "/" ? "index.html" : request.url
  fs.readFile(path.join(process.env.SITE, name), (error, body) => {
    response.writeHead(error ? 404 : 200, {
      "content-type": name.endsWith(".js") ? "text/javascript" : "text/html",
    })
    response.end(body)
  })
})

await once(server.listen(0, "127.0.0.1"), "listening")

const callOf = (code, ...values) => `(${code})(...${JSON.stringify(values)})`

// A misspelled fault would spoil nothing, and its script might still pass.
function known(fault) {
  assert(fault === null || faults.includes(fault), `there's no fault called ${fault}`)
  return fault
}

// Each Browser has the same profile, so it finds what the last one left on disk.
export class Browser {
  #replies = new Map()

  constructor() {
    const flags = ["--headless", "--remote-debugging-pipe", "--window-size=1280,900"]
    if (process.getuid() === 0) flags.push("--no-sandbox")
    this.chromium = spawn(
      process.env.CHROME_PATH ?? "chromium",
      [...flags, `--user-data-dir=${folder}/profile`],
      { stdio: ["ignore", "ignore", "ignore", "pipe", "pipe"], detached: true },
    )
    running.add(this.chromium)

    let unread = ""
    this.chromium.stdio[4].setEncoding("utf8").on("error", () => {}).on("data", text => {
      const messages = (unread + text).split("\0")
      unread = messages.pop()
      for (const message of messages.map(it => JSON.parse(it))) this.#replies.get(message.id)?.(message)
    })
  }

  send(method, params, sessionId) {
    const id = this.#replies.size + 1
    this.chromium.stdio[3].write(JSON.stringify({ id, method, params, sessionId }) + "\0")
    return new Promise((resolve, reject) => this.#replies.set(id, ({ result, error }) =>
      error ? reject(new Error(`${method}: ${error.message}`)) : resolve(result)))
  }

  // `setUp` runs in the page before its own script does, and the tab has its `fault` from the start.
  async openTab({ setUp = () => {}, fault = null } = {}) {
    const { targetId } = await this.send("Target.createTarget", { url: "about:blank", newWindow: true })
    const { sessionId } = await this.send("Target.attachToTarget", { targetId, flatten: true })
    const tab = new Tab((method, params) => this.send(method, params, sessionId))
    await tab.send("Page.enable")
    for (const source of [callOf(installFaults, known(fault)), callOf(setUp)]) {
      await tab.send("Page.addScriptToEvaluateOnNewDocument", { source })
    }
    await tab.send("Page.navigate", { url: `http://127.0.0.1:${server.address().port}/` })
    await tab.until(() => !!document.querySelector(".plank"))
    return tab
  }

  async crash() {
    running.delete(this.chromium)
    process.kill(-this.chromium.pid, "SIGKILL")
    await once(this.chromium, "close")
  }
}

class Tab {
  constructor(send) { this.send = send }

  async run(code, ...values) {
    const { result, exceptionDetails } = await this.send("Runtime.evaluate", {
      expression: callOf(code, ...values),
      awaitPromise: true,
      returnByValue: true,
    })
    if (exceptionDetails) throw new Error(result.description)
    return result.value
  }

  async until(condition, ...values) {
    const deadline = Date.now() + 90_000
    while (!await this.run(condition, ...values)) {
      if (Date.now() > deadline) throw new Error(`it never came true: ${condition} ${values}`)
      await sleep(20)
    }
  }

  // Clicks the control whose text or label begins with this.
  async click(label) {
    await this.until(label => {
      const control = [...document.querySelectorAll("button:enabled, input")]
        .findLast(it => (it.ariaLabel ?? it.textContent.trim()).startsWith(label))
      control?.click()
      return !!control
    }, label)
  }

  texts(selector) {
    return this.run(selector => [...document.querySelectorAll(selector)].map(it => it.textContent), selector)
  }

  // Waits for this text to be anywhere on the page.
  shows(text) { return this.until(text => document.body.innerText.includes(text), text) }

  // Waits for the elements that match to have just these texts, which `wanted` joins with commas.
  untilTexts(selector, wanted) {
    return this.until((selector, wanted) =>
      [...document.querySelectorAll(selector)].map(it => it.textContent).join(", ") === wanted, selector, wanted)
  }

  // The same for the outline's rows, each of which has a name and a count.
  untilRows(wanted) { return this.untilTexts(".outline-row :is(.name, .count)", wanted) }

  closeToasts() { return this.run(() => document.querySelectorAll(".toast button").forEach(it => it.click())) }

  // It's one of those in faults.mjs, or null for none.
  setFault(fault) { return this.run(fault => { window.fault = fault }, known(fault)) }

  untilStalled() { return this.until(() => window.isStalled) }

  // Opens a file, and accepts its review if it has one.
  async openFile(extension, text) {
    await this.chooseFile(extension, text)
    if (await this.run(() => !!document.querySelector(".review"))) await this.accept()
  }

  async accept() {
    await this.click("Accept")
    await this.until(() => {
      const refusal = document.querySelector(".review .alert.danger")
      if (refusal) throw new Error(refusal.innerText)
      return !document.querySelector(".review")
    })
  }

  // Chooses a file in the Files dialog, which closes once the file has been read.
  async chooseFile(extension, text) {
    const file = path.join(fs.mkdtempSync(`${folder}/file-`), `mine.${extension}`)
    fs.writeFileSync(file, text)

    // Until there's been a real press, the page withdraws any question that it asks.
    for (const type of ["mousePressed", "mouseReleased"]) {
      await this.send("Input.dispatchMouseEvent", { type, x: 2, y: 2, button: "left", clickCount: 1 })
    }
    await this.click("Files")
    await this.until(() => !!document.querySelector(".files"))
    const { result } = await this.send("Runtime.evaluate", {
      expression: `document.querySelector("input[accept*=${extension}]")`,
    })
    await this.send("DOM.setFileInputFiles", { files: [file], objectId: result.objectId })
    await this.until(() => {
      document.querySelector("dialog.confirm .danger")?.click()
      const refusal = document.querySelector(".files .alert")
      if (refusal) throw new Error(refusal.innerText)
      return !document.querySelector(".files")
    })
  }
}
