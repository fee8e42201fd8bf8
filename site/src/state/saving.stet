// The apps and the outline that this tab shows. They follow the browser's storage, and only change
// here, so that they always go together and nothing is saved over what the tab hasn't shown.
import page
import widgets/toasts
import ../rules/apps { App }
import ../rules/outline { Outline, PinChanges }
import ../rules/saved_apps { Entry, SavedApps, entries_of }
import ../rules/saved_outline { Pending }
import ../sample/sample_outline { sample_outline }
import ./app_store
import ./history
import ./outline_store

pub var apps = SavedApps { status: :loading }

// The saved outline that goes with those apps. While other apps are being read or written, it stays
// as it was, so that half of an update is never shown.
pub var outline = sample_outline()

// Whether this tab is saving an update.
pub var is_updating = false

pub live is_outline_unreadable = outline_store.is_unreadable
pub live is_outline_unsaved = outline_store.is_unsaved

live is_at_rest = not @is_updating and not load_apps.running

// Following what's saved

task load_at_first { load_apps() }

pub action load_apps() {
  restart if running

  await until not @is_updating
  found = await app_store.read()
  if found != @apps {
    history.forget_updates()
    @apps = found
  }

  take_up_outline()
}

task follow_outline {
  restart on outline_store.saved, @apps.file_name

  await until @is_at_rest
  take_up_outline()
  outline_store.settle_abandoned(copy @apps.file_name)
}

fn take_up_outline() {
  var saved = copy outline_store.saved
  saved.settle(@apps.file_name)
  if saved.outline.value == @outline { return }

  // Undo mustn't erase what was done in another tab.
  history.forget_all()
  @outline = saved.outline.value
}

// Saving the outline alone

// A preview or a promise only holds for the outline that it was worked out from, so this refuses to
// save over one that this tab hasn't shown. It then says so, and returns false.
pub fn save_outline(next: Outline) -> Bool {
  is_saved = outline_store.write_over(copy @outline, next)
  if is_saved {
    @outline = next
  } else {
    history.forget_all()
    toasts.show("Another tab has changed the outline. Have a look, and try again.", kind: :warning)
  }

  is_saved
}

// Saving the apps alone, with no review and no Undo

// Returns true once they're on disk and in use. If they can't be saved, nothing changes.
pub fn replace_apps(opened: [App]) -> Bool {
  if not await app_store.write(entries_of(opened), page.uuid()) { return false }
  await take_up_file()
  true
}

// A full device may refuse even a file with no entries, and then the old one is just removed.
pub fn use_sample_apps() -> Bool {
  if await replace_apps([]) { return true }
  if not await app_store.remove() { return false }
  await take_up_file()
  true
}

// The file is read back, since another tab may have just stored its own.
fn take_up_file() {
  app_store.clear_older_entries()
  load_apps()
  await until not load_apps.running
}

// Making sure of what's saved, before a change that depends on the apps

// What this tab showed when someone asked for a change.
data Snapshot { apps: SavedApps, outline: Outline }

// Either the saved apps can't be read, or another tab has saved what this one hadn't shown.
pub type Obstacle = read_failed | outdated

// Reads what's saved, and begins to show it if it's newer. Returns none if it's what was shown.
fn catch_up_from(shown: Snapshot) -> Obstacle? {
  // Apps that only stand in for the saved ones never pass for them.
  claim if result is none { shown.apps.status == :found }
  claim if result is none {
    any Storage.get_file(_) returned answer { answer is not :failed(_) }
  }

  found = await app_store.read()
  if found.status != :found { return :read_failed }
  if found != shown.apps {
    load_apps()
    return :outdated
  }

  if outline_store.read() != shown.outline { :outdated } else { none }
}

// The same for what's shown now. Another tab's apps take a moment to be heard of and to load.
pub fn catch_up() -> Obstacle? {
  shown = Snapshot { apps: @apps, outline: @outline }
  await until @is_at_rest
  await catch_up_from(shown)
}

// Saving an update, which is the apps and their pins together

pub type Outcome = taken | stopped(Obstacle) | write_failed

// How long another tab is given to finish an update. After that, it's taken to have been closed.
const longest_update = 5s

// `next` differs from the outline only in its pins. Unless the update is taken, nothing changes.
// rules/saved_outline.stet says why it's never half saved.
pub fn save_update(entries: List<Entry>, next: Outline) -> Outcome {
  shown = Snapshot { apps: @apps, outline: @outline }
  await until @is_at_rest
  @is_updating = true
  _ending = on_exit(() => @is_updating = false)
  await race(
    () => { await until outline_store.saved.pending is none },
    () => await sleep(longest_update),
  )

  if await catch_up_from(shown) is some(obstacle) { return :stopped(obstacle) }
  if outline_store.saved.pending is some(abandoned) {
    outline_store.withdraw_pending(copy abandoned.file_name)
  }

  file_name = page.uuid()
  changes_pins = next != shown.outline
  pending = Pending { file_name, changes: PinChanges.between(shown.outline, next) }
  is_saved = (not changes_pins or outline_store.write_pending(pending))
    and await app_store.write(entries, file_name)
  if not is_saved {
    outline_store.withdraw_pending(file_name)
    return :write_failed
  }

  if changes_pins { outline_store.settle_pending(pending, next) }
  @apps = SavedApps { status: :found, entries, file_name }
  @outline = next
  app_store.clear_older_entries()
  :taken
}
