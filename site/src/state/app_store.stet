// Reads and writes the apps in the browser's storage, and tells the other tabs of each write.
import browser
import json
import page
import storage
import ../rules/saved_apps { Entry, SavedApps }
import ./saving

// The entries are one file, so they're replaced whole or not at all.
const file_key = "apps.json"

// An older version of the page kept the entries as text, under this key. They only count while
// there's no file, since a crash can bring them back after they've been cleared.
const older_key = "apps"

live other_tabs = storage.watch(file_key, on.outside_change: saving.load_apps())

live older_entries =
  storage.slot(older_key, List<Entry>(), shows_notice: false, on.outside_change: saving.load_apps())

pub fn read() -> SavedApps {
  // Another tab clears these once it has stored a file, so they're read before looking for one.
  older = if @older_entries.is_unreadable { none } else { some(copy @older_entries.value) }

  match await Storage.get_file(file_key) {
    :found(file) => await read_file(file)
    :missing if older is some(entries) => SavedApps { status: :found, entries }
    :missing | :failed(_) => SavedApps { status: :unreadable, entries: older else [] }
  }
}

// Returns true once they're on disk.
pub fn write(entries: [Entry], file_name: Str) -> Bool {
  await store_file(File([json.encode(entries)], file_name))
}

pub fn remove() -> Bool { await store_file(none) }

// Those that can't be read are left, in case someone can mend them.
pub fn clear_older_entries() {
  if not @older_entries.is_unreadable { _ = Storage.set(:local, older_key, none) }
}

fn read_file(file: File) -> SavedApps {
  file_name = Files.name(file)
  damaged = SavedApps { status: :unreadable, file_name }
  text = await Files.read_text(file) else return damaged
  entries = json.decode_saved<List<Entry>>(text) catch _ { return damaged }
  SavedApps { status: :found, entries, file_name }
}

fn store_file(file: File?) -> Bool {
  if not await Storage.set_file(file_key, file) { return false }
  signal_other_tabs()
  true
}

// `set_file` tells other tabs through one key that they all write, and a tab doesn't hear of a key
// that it has only just written itself. So if two tabs stored apps at once, the one that was
// overtaken might never know. A key that no other tab writes always reaches their `other_tabs`.
fn signal_other_tabs() {
  signal = "{file_key}/{page.uuid()}"
  _ = Storage.set(:local, signal, "")
  _ = Storage.set(:local, signal, none)
}
