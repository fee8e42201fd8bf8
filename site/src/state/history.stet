// Undo and Redo. edits.stet records their steps, and saving.stet drops those that another tab or
// other apps have overtaken.
import widgets/toasts
import ../rules/outline { Outline }
import ../rules/saved_apps { Entry }
import ../rules/timeline { Direction, Timeline }
import ./saving

var timeline = Timeline<Frozen<List<Entry>>>.new()

pub live can_undo = @timeline.next_step(:back, saving.outline) is not none
pub live can_redo = @timeline.next_step(:forward, saving.outline) is not none

pub fn record_edit(before: Outline) { @timeline.record_edit(before) }

pub fn record_update(before: Outline, replaced: Frozen<List<Entry>>) {
  @timeline.record_update(before, replaced)
}

pub fn forget_updates() { @timeline.forget_updates() }

pub fn forget_all() { @timeline = Timeline() }

pub action take_step(direction: Direction) {
  queue if running

  await until not saving.is_updating
  now = copy saving.outline
  step = @timeline.next_step(direction, now) else return
  entries = step.apps else {
    if saving.save_outline(step.outline) { @timeline.take_step(direction, now, none) }
    return
  }

  replaced = Frozen.of(copy saving.apps.entries)
  verb = if direction == :back { "undone" } else { "redone" }
  match await saving.save_update(entries.value, step.outline) {
    :taken => {
      @timeline.take_step(direction, now, replaced)
      toasts.show("The update was {verb}.")
    }
    :stopped(:read_failed) | :write_failed => toasts.show(
      "This browser couldn't keep the apps and their pins, so the update wasn't {verb}.",
      kind: :error,
    )
    :stopped(:outdated) =>
      toasts.show("Another tab has made a change, so the update wasn't {verb}.", kind: :warning)
  }
}
