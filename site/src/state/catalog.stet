// The apps and the outline, which are saved in the browser, and all that follows from them.
import browser
import format
import page
import storage
import widgets/toasts
import ../rules/answers { Answers }
import ../rules/apps { App }
import ../rules/findings
import ../rules/outline { Change, Outline, PinChanges }
import ../rules/saved_apps { Entry, SavedApps, entries_of }
import ../rules/saved_outline { Pending, SavedOutline }
import ../rules/shelving { Shelving }
import ../rules/timeline { Direction, Timeline }
import ../sample/sample_apps { sample_apps }
import ../sample/sample_outline { sample_outline }
import ./app_store

var saved_apps = SavedApps { status: :loading }

// Whether this tab is saving an update.
pub var is_updating = false

live saved_outline = storage.slot(
  "outline",
  SavedOutline(sample_outline()),
  from_text: SavedOutline.read,
  area: :unsent,
)

// The saved outline that goes with the apps in use. While other apps are being read or written, it
// stays as it was, so that half of an update is never shown.
pub var outline = sample_outline()

live is_at_rest = not @is_updating and not load_apps.running

var history = Timeline<Frozen<List<Entry>>>.new()

pub live is_loading = @saved_apps.status == :loading

// The apps shown are the sample's, either because none are saved or because it's standing in.
pub live shows_sample_apps = not @is_loading and @saved_apps.entries.is_empty()

// The saved apps can't be read, so the sample's or an older version's are shown in their place.
pub live shows_stand_ins = @saved_apps.status == :unreadable

// The sample's outline or its apps are standing in, which the findings warn of.
pub live sample_stands_in =
  @saved_outline.is_unreadable or (@shows_stand_ins and @shows_sample_apps)

// Nothing that reads these is drawn while they're loading (app.stet).
pub live apps: List<App> = if @shows_sample_apps {
  sample_apps()
} else {
  @saved_apps.entries.map(it => App(it.id, it.name, it.description, it.tags))
}

pub live tree = @outline.tree

// They're in an order that a move doesn't change, so the answers outlast one.
pub live conditions = @tree.categories.sorted_by(it => it.id).map(it => it.condition)

pub live answers = Answers(@apps, conditions: @conditions)
pub live shelving = Shelving(@outline, @answers)
pub live intakes = findings.intakes(@outline, @answers)
pub live problems = findings.findings(@outline, @shelving, @intakes)
pub live is_unsaved = @saved_outline.has_failed
pub live can_undo = @history.next_step(:back, @outline) is not none
pub live can_redo = @history.next_step(:forward, @outline) is not none

task load_at_first { load_apps() }

pub action load_apps() {
  restart if running

  await until not @is_updating
  found = await app_store.read()
  if found != @saved_apps {
    @history.forget_updates()
    @saved_apps = found
  }

  take_up_outline()
}

task follow_outline {
  restart on @saved_outline.value, @saved_apps.file_name

  await until @is_at_rest
  take_up_outline()

  // Pins are left pending if a tab is closed just as its update is saved.
  name = copy @saved_apps.file_name
  if @saved_outline.value.waits_for(name) { @saved_outline.change(saved => saved.settle(name)) }
}

fn take_up_outline() {
  var saved = copy @saved_outline.value
  saved.settle(@saved_apps.file_name)
  if saved.outline.value == @outline { return }

  // Undo mustn't erase what was done in another tab.
  @history = Timeline()
  @outline = saved.outline.value
}

// Returns true once they're on disk and in use. If they can't be saved, nothing changes.
pub fn replace_apps(opened: [App]) -> Bool {
  if not await app_store.write(entries_of(opened), page.uuid()) { return false }
  await take_up_file()
  true
}

// A full device may refuse even a file with no entries, and then the old one is just removed.
pub fn use_sample_apps() -> Bool {
  if await replace_apps([]) { return true }
  if not await app_store.remove() { return false }
  await take_up_file()
  true
}

// The file is read back, since another tab may have just stored its own.
fn take_up_file() {
  app_store.clear_older_entries()
  load_apps()
  await until not load_apps.running
}

// A change is `refused` by the browser, or `outdated` by one that this tab hadn't shown.
pub type Outcome = taken | refused | outdated

// Takes other apps, and an outline that differs from this one only in its pins, as one step for
// Undo.
pub fn accept_update(opened: [App], next: Outline) -> Outcome {
  (before, replaced) = (copy @outline, entries_in_use())
  outcome = await save_update(entries_of(opened), next)
  if outcome == :taken { @history.record_update(before, replaced) }
  outcome
}

fn entries_in_use() -> Frozen<List<Entry>> { Frozen.of(copy @saved_apps.entries) }

// How long another tab is given to finish an update. After that, it's taken to have been closed.
const longest_update = 5s

// Unless the update is taken, nothing changes. rules/saved_outline says why it's never half saved.
fn save_update(entries: List<Entry>, next: Outline) -> Outcome {
  shown = copy @outline
  shown_apps = copy @saved_apps
  await until @is_at_rest
  @is_updating = true
  _ending = on_exit(() => @is_updating = false)
  await race(
    () => { await until @saved_outline.value.pending is none },
    () => await sleep(longest_update),
  )

  if await obstacle_to_saving(shown, shown_apps) is some(outcome) { return outcome }
  if @saved_outline.value.pending is some(abandoned) { withdraw_pending(copy abandoned.file_name) }
  name = page.uuid()
  pending = Pending { file_name: name, changes: PinChanges.between(shown, next) }
  is_saved = (next == shown or save_pending(pending)) and await app_store.write(entries, name)
  if not is_saved {
    withdraw_pending(name)
    return :refused
  }

  if next != shown { settle_pending(pending, next) }
  @saved_apps = SavedApps { status: :found, entries, file_name: name }
  @outline = next
  app_store.clear_older_entries()
  :taken
}

// It's none if the outline and the apps that were shown are still the saved ones.
fn obstacle_to_saving(shown: Outline, shown_apps: SavedApps) -> Outcome? {
  // Apps that only stand in for the saved ones never pass for them.
  claim if result is none { shown_apps.status == :found }
  claim if result is none {
    any Storage.get_file(_) returned answer { answer is not :failed(_) }
  }

  found = await app_store.read()
  if found.status != :found { return :refused }
  if found != shown_apps {
    load_apps()
    return :outdated
  }

  @saved_outline.read_again()
  if @saved_outline.value.outline.value != shown { :outdated } else { none }
}

fn save_pending(pending: Pending) -> Bool {
  @saved_outline.change(saved => saved.pending = copy pending)
  not @saved_outline.has_failed
}

fn withdraw_pending(name: Str) {
  if not @saved_outline.value.waits_for(name) { return }
  @saved_outline.change(saved => if saved.waits_for(name) { saved.pending = none })
}

// An edit that another tab has made meanwhile is kept. Otherwise the pins get the order that they
// have in `next`, so that after Undo the outline's download is as it was.
fn settle_pending(pending: Pending, next: Outline) {
  @saved_outline.change(saved => {
    settled = saved.outline.value.with_pins(pending.changes)
    saved.outline = format.Flat(if settled == next { copy next } else { settled })
    if saved.waits_for(pending.file_name) { saved.pending = none }
  })
}

// Each of these is one step for Undo, and returns whether it was taken.
pub fn apply(change: Change) -> Bool {
  next = @outline.after(change) else return false
  replace_outline(next)
}

pub fn replace_outline(next: Outline) -> Bool {
  before = copy @outline
  if next == before { return true }
  if @is_updating {
    toasts.show("The apps are still being saved. Try again in a moment.", kind: :warning)
    return false
  }

  if not save(next) { return false }
  @history.record_edit(before)
  true
}

// Like `apply`, for a change that's only right for the apps that are shown. Another tab's apps take
// a moment to be heard of and to load, so this looks at the saved ones first.
pub fn apply_to_shown_apps(change: Change) -> Outcome {
  shown = copy @outline
  shown_apps = copy @saved_apps
  await until @is_at_rest
  if await obstacle_to_saving(shown, shown_apps) is some(outcome) { return outcome }
  if apply(change) { :taken } else { :outdated }
}

// Undo or Redo.
pub action take_step(direction: Direction) {
  queue if running

  await until not @is_updating
  now = copy @outline
  step = @history.next_step(direction, now) else return
  entries = step.apps else {
    if save(step.outline) { @history.take_step(direction, now, none) }
    return
  }

  replaced = entries_in_use()
  verb = if direction == :back { "undone" } else { "redone" }
  match await save_update(entries.value, step.outline) {
    :taken => {
      @history.take_step(direction, now, replaced)
      toasts.show("The update was {verb}.")
    }
    :refused => toasts.show(
      "This browser couldn't keep the apps and their pins, so the update wasn't {verb}.",
      kind: :error,
    )
    :outdated =>
      toasts.show("Another tab has made a change, so the update wasn't {verb}.", kind: :warning)
  }
}

// A preview or a promise only holds for the outline that it was worked out from, so nothing is
// saved over an outline that this tab hasn't shown.
fn save(next: Outline) -> Bool {
  shown = copy @outline
  is_saved = @saved_outline.change(saved => {
    if saved.outline.value != shown { return false }
    saved.outline = format.Flat(copy next)
    true
  })

  if is_saved {
    @outline = next
  } else {
    @history = Timeline()
    toasts.show("Another tab has changed the outline. Have a look, and try again.", kind: :warning)
  }

  is_saved
}
