// The changes that Undo can take back. Each is saved, and then recorded as one step.
import widgets/toasts
import ../rules/apps { App }
import ../rules/outline { Change, Outline }
import ../rules/saved_apps { entries_of }
import ./history
import ./saving { Obstacle, Outcome }

// An ordinary edit of the outline. Returns whether it was taken.
pub fn apply(change: Change) -> Bool {
  next = saving.outline.after(change) else return false
  save_as_step(next)
}

// Like `apply`, for a change that's only right for the apps that are shown. Returns none if it was
// taken.
pub fn apply_to_shown_apps(change: Change) -> Obstacle? {
  if await saving.catch_up() is some(obstacle) { return obstacle }
  if apply(change) { none } else { :outdated }
}

// Puts a whole outline in place of this one, pins and all. Returns whether it was taken.
pub fn replace_outline(next: Outline) -> Bool { save_as_step(next) }

// Takes other apps, and an outline that differs from this one only in its pins.
pub fn accept_update(opened: [App], next: Outline) -> Outcome {
  (before, replaced) = (copy saving.outline, Frozen.of(copy saving.apps.entries))
  outcome = await saving.save_update(entries_of(opened), next)
  if outcome == :taken { history.record_update(before, replaced) }
  outcome
}

fn save_as_step(next: Outline) -> Bool {
  before = copy saving.outline
  if next == before { return true }
  if saving.is_updating {
    toasts.show("The apps are still being saved. Try again in a moment.", kind: :warning)
    return false
  }

  if not saving.save_outline(next) { return false }
  history.record_edit(before)
  true
}
