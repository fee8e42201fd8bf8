// The apps and the outline, which are saved in the browser, and all that follows from them.
import browser
import format
import json { Json }
import page
import storage
import widgets/toasts
import ../rules/answers { Answers }
import ../rules/apps { App }
import ../rules/findings
import ../rules/outline { Change, Outline, PinChanges }
import ../rules/saved_outline { Pending, SavedOutline }
import ../rules/shelving { Shelving }
import ../rules/timeline { Direction, Timeline }
import ../sample/sample_apps { sample_apps }
import ../sample/sample_outline { sample_outline }

// What's saved of an app. Its words are worked out again on each visit.
pub data Entry { id: Text, name: Text, description: Text, tags: List<Text> }
pub Entry is Json

// The entries are one file, so they're replaced whole or not at all. Until someone opens their own
// apps there are none, and the page shows the sample.
const entries_key = "apps.json"

// While they can't be read, any that an older version left stand in for them, or else the sample.
type Saved = loading | found(List<Entry>) | unreadable(stand_ins: List<Entry>)

var saved_entries = Saved.loading

// The name of the file that those came from, which pending pins may be waiting for.
var file_name = ""

// Whether this tab is saving an update.
pub var is_updating = false

live other_tabs = storage.watch(entries_key, on.outside_change: load_entries())

// An older version of the page kept the entries here. They only count while there's no file, since
// a crash can bring them back after they've been cleared.
live older_entries =
  storage.slot("apps", List<Entry>(), shows_notice: false, on.outside_change: load_entries())

live saved_outline = storage.slot(
  "outline",
  SavedOutline(sample_outline()),
  from_text: SavedOutline.read,
  area: :unsent,
)

// The saved outline that goes with the apps in use. While other apps are being read or written, it
// stays as it was, so that half of an update is never shown.
pub var outline = sample_outline()

live is_at_rest = not @is_updating and not load_entries.running

var history = Timeline<Frozen<List<Entry>>>.new()

pub live is_loading = @saved_entries is :loading

pub live shows_stand_ins = @saved_entries is :unreadable(_)

pub live is_sample = match @saved_entries {
  :loading => false
  :found(entries) | :unreadable(entries) => entries.is_empty()
}

// Nothing that reads these is drawn while they're loading (app.stet).
pub live apps: List<App> = if @is_sample {
  sample_apps()
} else if @saved_entries is :found(entries) | :unreadable(entries) {
  entries.map(it => App(it.id, it.name, it.description, it.tags))
} else {
  []
}

pub live tree = @outline.tree

// They're in an order that a move doesn't change, so the answers outlast one.
pub live conditions = @tree.categories.sorted_by(it => it.id).map(it => it.condition)

pub live answers = Answers(@apps, conditions: @conditions)
pub live shelving = Shelving(@outline, @answers)
pub live intakes = findings.intakes(@outline, @answers)
pub live problems = findings.findings(@outline, @shelving, @intakes)
pub live is_unreadable = @saved_outline.is_unreadable or (@shows_stand_ins and @is_sample)
pub live is_unsaved = @saved_outline.has_failed
pub live can_undo = @history.next_step(:back, @outline) is not none
pub live can_redo = @history.next_step(:forward, @outline) is not none

task load_at_first { load_entries() }

pub action load_entries() {
  restart if running

  await until not @is_updating
  found = await read_entries()
  if found != (@saved_entries, @file_name) {
    @history.forget_updates()
    (@saved_entries, @file_name) = found
  }

  take_up_outline()
}

task follow_outline {
  restart on @saved_outline.value, @file_name

  await until @is_at_rest
  take_up_outline()

  // Pins are left pending if a tab is closed just as its update is saved.
  name = copy @file_name
  if @saved_outline.value.waits_for(name) { @saved_outline.change(saved => saved.settle(name)) }
}

fn take_up_outline() {
  var saved = copy @saved_outline.value
  saved.settle(@file_name)
  if saved.outline.value == @outline { return }

  // Undo mustn't erase what was done in another tab.
  @history = Timeline()
  @outline = saved.outline.value
}

// The entries, and the name of their file if they're in one.
fn read_entries() -> (Saved, Text) {
  // Another tab clears these once it has stored a file, so they're read before looking for one.
  older = if @older_entries.is_unreadable { none } else { some(copy @older_entries.value) }

  match await Storage.get_file(entries_key) {
    :found(file) => (await entries_in(file), Files.name(file))
    :missing => (if older is some(entries) { :found(entries) } else { :unreadable([]) }, "")
    :failed(_) => (:unreadable(older else []), "")
  }
}

fn entries_in(file: File) -> Saved {
  text = await Files.read_text(file) else return :unreadable([])
  :found(json.decode_saved<List<Entry>>(text) catch _ { return :unreadable([]) })
}

pub fn entries_of(listed: [App]) -> List<Entry> {
  listed.map(it => Entry { id: it.id, name: it.name, description: it.description, tags: it.tags })
}

// Returns true once they're on disk.
fn write_entries(entries: [Entry], name: Str) -> Bool {
  await store_file(File([json.encode(entries)], name))
}

// `set_file` tells other tabs through one key that they all write, and a tab doesn't hear of a key
// that it has only just written itself. So if two tabs stored apps at once, the one that was
// overtaken might never know. A key that no other tab writes always reaches their `other_tabs`.
fn store_file(file: File?) -> Bool {
  if not await Storage.set_file(entries_key, file) { return false }
  signal = "{entries_key}/{page.uuid()}"
  _ = Storage.set(:local, signal, "")
  _ = Storage.set(:local, signal, none)
  true
}

// Returns true once they're on disk and in use. If they can't be saved, nothing changes.
pub fn replace_apps(opened: [App]) -> Bool {
  if not await write_entries(entries_of(opened), page.uuid()) { return false }
  await take_up_file()
  true
}

// A full device may refuse even a file with no entries, and then the old one is just removed.
pub fn use_sample_apps() -> Bool {
  if await replace_apps([]) { return true }
  if not await store_file(none) { return false }
  await take_up_file()
  true
}

// The file is read back, since another tab may have just stored its own.
fn take_up_file() {
  clear_older_entries()
  load_entries()
  await until not load_entries.running
}

// Those that can't be read are left, in case someone can mend them.
fn clear_older_entries() {
  if not @older_entries.is_unreadable { _ = Storage.set(:local, "apps", none) }
}

// A change is `refused` by the browser, or `outdated` by one that this tab hadn't shown.
pub type Outcome = taken | refused | outdated

// Takes other apps, and an outline that differs from this one only in its pins, as one step for
// Undo.
pub fn accept_update(opened: [App], next: Outline) -> Outcome {
  (before, replaced) = (copy @outline, entries_in_use())
  outcome = await save_update(entries_of(opened), next)
  if outcome == :taken { @history.record_update(before, replaced) }
  outcome
}

fn entries_in_use() -> Frozen<List<Entry>> {
  Frozen.of(if @saved_entries is :found(entries) { copy entries } else { [] })
}

// How long another tab is given to finish an update. After that, it's taken to have been closed.
const longest_update = 5s

// Unless the update is taken, nothing changes. rules/saved_outline says why it's never half saved.
fn save_update(entries: List<Entry>, next: Outline) -> Outcome {
  shown = copy @outline
  shown_entries = (copy @saved_entries, copy @file_name)
  await until @is_at_rest
  @is_updating = true
  _ending = on_exit(() => @is_updating = false)
  await race(
    () => { await until @saved_outline.value.pending is none },
    () => await sleep(longest_update),
  )

  if await obstacle_to_saving(shown, shown_entries) is some(outcome) { return outcome }
  if @saved_outline.value.pending is some(abandoned) { withdraw_pending(copy abandoned.file_name) }
  name = page.uuid()
  pending = Pending { file_name: name, changes: PinChanges.between(shown, next) }
  is_saved = (next == shown or save_pending(pending)) and await write_entries(entries, name)
  if not is_saved {
    withdraw_pending(name)
    return :refused
  }

  if next != shown { settle_pending(pending, next) }
  (@saved_entries, @file_name, @outline) = (:found(entries), name, next)
  clear_older_entries()
  :taken
}

// It's none if the outline and the apps that were shown are still the saved ones.
fn obstacle_to_saving(shown: Outline, shown_entries: (Saved, Text)) -> Outcome? {
  // Apps that only stand in for the saved ones never pass for them.
  claim if result is none { shown_entries.0 is :found(_) }
  claim if result is none {
    any Storage.get_file(_) returned answer { answer is not :failed(_) }
  }

  found = await read_entries()
  if found.0 is not :found(_) { return :refused }
  if found != shown_entries {
    load_entries()
    return :outdated
  }

  @saved_outline.read_again()
  if @saved_outline.value.outline.value != shown { :outdated } else { none }
}

fn save_pending(pending: Pending) -> Bool {
  @saved_outline.change(saved => saved.pending = copy pending)
  not @saved_outline.has_failed
}

fn withdraw_pending(name: Str) {
  if not @saved_outline.value.waits_for(name) { return }
  @saved_outline.change(saved => if saved.waits_for(name) { saved.pending = none })
}

// An edit that another tab has made meanwhile is kept. Otherwise the pins get the order that they
// have in `next`, so that after Undo the outline's download is as it was.
fn settle_pending(pending: Pending, next: Outline) {
  @saved_outline.change(saved => {
    settled = saved.outline.value.with_pins(pending.changes)
    saved.outline = format.Flat(if settled == next { copy next } else { settled })
    if saved.waits_for(pending.file_name) { saved.pending = none }
  })
}

// Each of these is one step for Undo, and returns whether it was taken.
pub fn apply(change: Change) -> Bool {
  next = @outline.after(change) else return false
  replace_outline(next)
}

pub fn replace_outline(next: Outline) -> Bool {
  before = copy @outline
  if next == before { return true }
  if @is_updating {
    toasts.show("The apps are still being saved. Try again in a moment.", kind: :warning)
    return false
  }

  if not save(next) { return false }
  @history.record_edit(before)
  true
}

// Like `apply`, for a change that's only right for the apps that are shown. Another tab's apps take
// a moment to be heard of and to load, so this looks at the saved ones first.
pub fn apply_to_shown_apps(change: Change) -> Outcome {
  shown = copy @outline
  shown_entries = (copy @saved_entries, copy @file_name)
  await until @is_at_rest
  if await obstacle_to_saving(shown, shown_entries) is some(outcome) { return outcome }
  if apply(change) { :taken } else { :outdated }
}

// Undo or Redo.
pub action take_step(direction: Direction) {
  queue if running

  await until not @is_updating
  now = copy @outline
  step = @history.next_step(direction, now) else return
  entries = step.apps else {
    if save(step.outline) { @history.take_step(direction, now, none) }
    return
  }

  replaced = entries_in_use()
  verb = if direction == :back { "undone" } else { "redone" }
  match await save_update(entries.value, step.outline) {
    :taken => {
      @history.take_step(direction, now, replaced)
      toasts.show("The update was {verb}.")
    }
    :refused => toasts.show(
      "This browser couldn't keep the apps and their pins, so the update wasn't {verb}.",
      kind: :error,
    )
    :outdated =>
      toasts.show("Another tab has made a change, so the update wasn't {verb}.", kind: :warning)
  }
}

// A preview or a promise only holds for the outline that it was worked out from, so nothing is
// saved over an outline that this tab hasn't shown.
fn save(next: Outline) -> Bool {
  shown = copy @outline
  is_saved = @saved_outline.change(saved => {
    if saved.outline.value != shown { return false }
    saved.outline = format.Flat(copy next)
    true
  })

  if is_saved {
    @outline = next
  } else {
    @history = Timeline()
    toasts.show("Another tab has changed the outline. Have a look, and try again.", kind: :warning)
  }

  is_saved
}
