// The ways that a script can spoil the browser's storage. A tab has one fault at a time, or none.
export const faults = [
  "broken open", // The database can't be opened.
  "broken transaction", // It opens, but nothing can be read or written.
  "full transaction", // The same, with the error of a full disk.
  "full apps", // There's no room for the file of apps.
  "full outline", // There's no room for the outline.
  "stalled write", // A write of the apps stays open, and so isn't on disk, until the fault changes.
  "aborted write", // A write that was stalled comes to nothing.
  "deaf", // The tab doesn't hear of other tabs' writes.
]

// This runs in the page, before the page's own script.
export function installFaults(firstFault) {
  window.fault = firstFault

  const failOn = (wanted, error) => {
    if (window.fault === wanted) throw new DOMException(`A script's fault: ${wanted}.`, error)
  }
  const before = (owner, method, step) => {
    const original = owner.prototype[method]
    owner.prototype[method] = function (...values) {
      step(this, ...values)
      return original.apply(this, values)
    }
  }

  before(IDBFactory, "open", () => failOn("broken open", "UnknownError"))
  before(IDBDatabase, "transaction", () => {
    failOn("broken transaction", "UnknownError")
    failOn("full transaction", "QuotaExceededError")
  })
  before(Storage, "setItem", (_, key) => {
    if (key.includes("outline")) failOn("full outline", "QuotaExceededError")
  })
  before(IDBObjectStore, "put", (store, record) => {
    if (record.key !== "apps.json") return
    failOn("full apps", "QuotaExceededError")

    // A transaction lasts as long as each of its requests leads to another.
    const stall = () => {
      window.isStalled = window.fault === "stalled write"
      if (isStalled) store.count().onsuccess = stall
      if (window.fault === "aborted write") store.transaction.abort()
    }
    stall()
  })
  addEventListener("storage", event => window.fault === "deaf" && event.stopImmediatePropagation(), true)
}
