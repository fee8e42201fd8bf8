// The apps and the outline, which are saved in the browser, and all that follows from them.
import json { Json }
import storage
import extra/undo
import widgets/toasts
import ../rules/apps { App }
import ../rules/catalog_files { read_saved_outline }
import ../rules/findings
import ../rules/outline { Change, Outline }
import ../rules/shelving { Shelving }
import ../sample/sample_apps { sample_apps }
import ../sample/sample_outline { sample_outline }

// What's saved of an app. Its words are worked out again on each visit.
pub data Entry { id: Text, name: Text, description: Text, tags: List<Text> }
pub Entry is Json

// Until someone opens a file of their own apps, there are no entries, and the page shows the
// sample.
live saved_entries = storage.slot("apps", List<Entry>(), shows_notice: false)

// Undo mustn't erase what was done in another tab.
live saved_outline = storage.slot(
  "outline",
  sample_outline(),
  from_text: read_saved_outline,
  area: :unsent,
  on.outside_change: @history.clear(),
)

var history = undo.History<Outline>.new(max_steps: 200)

pub live is_sample = @saved_entries.value.is_empty()

pub live apps = if @is_sample {
  sample_apps()
} else {
  @saved_entries.value.map(it => App(it.id, it.name, it.description, it.tags))
}

pub live outline = @saved_outline.value
pub live tree = @outline.tree
pub live shelving = Shelving(@outline, @apps)
pub live intakes = findings.intakes(@outline, @apps)
pub live problems = findings.findings(@outline, @shelving, @intakes)
pub live is_unreadable = @saved_outline.is_unreadable or @saved_entries.is_unreadable
pub live is_unsaved = @saved_outline.has_failed
pub live can_undo = @history.can_undo()
pub live can_redo = @history.can_redo()

// An empty list brings back the sample. Returns false, and changes nothing, if they can't be saved.
pub fn replace_apps(opened: [App]) -> Bool {
  before = copy @saved_entries.value
  @saved_entries.set(opened.map(it => Entry {
    id: it.id,
    name: it.name,
    description: it.description,
    tags: it.tags,
  }))

  if not @saved_entries.has_failed { return true }
  @saved_entries.set(before)
  false
}

// Each of these is one step for Undo, and returns whether it was taken.
pub fn apply(change: Change) -> Bool {
  next = @outline.after(change) else return false
  replace_outline(next)
}

pub fn replace_outline(next: Outline) -> Bool {
  before = copy @outline
  if next == before { return true }
  if not save(next) { return false }
  @history.record(before)
  true
}

pub fn undo_change() {
  var earlier = copy @outline
  if @history.undo(edit earlier) { _ = save(earlier) }
}

pub fn redo_change() {
  var later = copy @outline
  if @history.redo(edit later) { _ = save(later) }
}

// A preview or a promise only holds for the outline that it was worked out from, so nothing is
// saved over an outline that this tab hasn't shown.
fn save(next: Outline) -> Bool {
  shown = copy @outline
  is_saved = @saved_outline.change(saved => {
    if saved != shown { return false }
    saved = copy next
    true
  })

  if not is_saved {
    @history.clear()
    toasts.show("Another tab has changed the outline. Have a look, and try again.", kind: :warning)
  }

  is_saved
}
