// The apps and the outline, which are saved in the browser, and all that follows from them.
import browser
import json { Json }
import storage
import extra/undo
import widgets/toasts
import ../rules/answers { Answers }
import ../rules/apps { App }
import ../rules/catalog_files { read_saved_outline }
import ../rules/findings
import ../rules/outline { Change, Outline }
import ../rules/shelving { Shelving }
import ../sample/sample_apps { sample_apps }
import ../sample/sample_outline { sample_outline }

// What's saved of an app. Its words are worked out again on each visit.
pub data Entry { id: Text, name: Text, description: Text, tags: List<Text> }
pub Entry is Json

// The entries are one file, so they're replaced whole or not at all. Until someone opens their own
// apps there are none, and the page shows the sample.
const entries_key = "apps.json"

type Saved = loading | found(List<Entry>) | unreadable

var saved_entries = Saved.loading

live other_tabs = storage.watch(entries_key, on.outside_change: load_entries())

// An older version of the page kept the entries here. They only count while there's no file, since
// a crash can bring them back after they've been cleared.
live older_entries =
  storage.slot("apps", List<Entry>(), shows_notice: false, on.outside_change: load_entries())

// Undo mustn't erase what was done in another tab.
live saved_outline = storage.slot(
  "outline",
  sample_outline(),
  from_text: read_saved_outline,
  area: :unsent,
  on.outside_change: @history.clear(),
)

var history = undo.History<Outline>.new(max_steps: 200)

pub live is_loading = @saved_entries is :loading

pub live is_sample = match @saved_entries {
  :loading => false
  :found(entries) => entries.is_empty()
  :unreadable => true
}

// Nothing that reads these is drawn while they're loading (app.stet).
pub live apps: List<App> = if @is_sample {
  sample_apps()
} else if @saved_entries is :found(entries) {
  entries.map(it => App(it.id, it.name, it.description, it.tags))
} else {
  []
}

pub live outline = @saved_outline.value
pub live tree = @outline.tree

// They're in an order that a move doesn't change, so the answers outlast one.
pub live conditions = @tree.categories.sorted_by(it => it.id).map(it => it.condition)

pub live answers = Answers(@apps, conditions: @conditions)
pub live shelving = Shelving(@outline, @answers)
pub live intakes = findings.intakes(@outline, @answers)
pub live problems = findings.findings(@outline, @shelving, @intakes)
pub live is_unreadable = @saved_outline.is_unreadable or @saved_entries is :unreadable
pub live is_unsaved = @saved_outline.has_failed
pub live can_undo = @history.can_undo()
pub live can_redo = @history.can_redo()

task load_at_first { load_entries() }

action load_entries() {
  restart if running

  @saved_entries = await read_entries()
}

fn read_entries() -> Saved {
  // Another tab clears these once it has stored a file, so they're read before looking for one.
  older = if @older_entries.is_unreadable {
    Saved.unreadable
  } else {
    :found(copy @older_entries.value)
  }

  match await Storage.get_file(entries_key) {
    :found(file) => {
      text = await Files.read_text(file) else return :unreadable
      :found(json.decode_saved<List<Entry>>(text) catch _ { return :unreadable })
    }
    :missing => older
    :failed(_) => if older == :found([]) { :unreadable } else { older }
  }
}

// Returns true once they're on disk and in use. If they can't be saved, nothing changes.
pub fn replace_apps(opened: [App]) -> Bool {
  entries =
    opened.map(it => Entry { id: it.id, name: it.name, description: it.description, tags: it.tags })

  if not await Storage.set_file(entries_key, File([json.encode(entries)], entries_key)) {
    return false
  }

  await take_up_file()
  true
}

// A full device may refuse even a file with no entries, and then the old one is just removed.
pub fn use_sample_apps() -> Bool {
  if await replace_apps([]) { return true }
  if not await Storage.set_file(entries_key, none) { return false }
  await take_up_file()
  true
}

// The file is read back, since another tab may have just stored its own. Older entries that can't
// be read are left, in case someone can mend them.
fn take_up_file() {
  if not @older_entries.is_unreadable { _ = Storage.set(:local, "apps", none) }
  load_entries()
  await until not load_entries.running
}

// Each of these is one step for Undo, and returns whether it was taken.
pub fn apply(change: Change) -> Bool {
  next = @outline.after(change) else return false
  replace_outline(next)
}

pub fn replace_outline(next: Outline) -> Bool {
  before = copy @outline
  if next == before { return true }
  if not save(next) { return false }
  @history.record(before)
  true
}

pub fn undo_change() {
  var earlier = copy @outline
  if @history.undo(edit earlier) { _ = save(earlier) }
}

pub fn redo_change() {
  var later = copy @outline
  if @history.redo(edit later) { _ = save(later) }
}

// A preview or a promise only holds for the outline that it was worked out from, so nothing is
// saved over an outline that this tab hasn't shown.
fn save(next: Outline) -> Bool {
  shown = copy @outline
  is_saved = @saved_outline.change(saved => {
    if saved != shown { return false }
    saved = copy next
    true
  })

  if not is_saved {
    @history.clear()
    toasts.show("Another tab has changed the outline. Have a look, and try again.", kind: :warning)
  }

  is_saved
}
