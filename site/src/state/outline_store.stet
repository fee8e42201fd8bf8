// Reads and writes the outline in the browser's storage, along with an update's pending pins.
// rules/saved_outline.stet says what those are for.
import format
import storage
import ../rules/outline { Outline }
import ../rules/saved_outline { Pending, SavedOutline }
import ../sample/sample_outline { sample_outline }

live slot = storage.slot(
  "outline",
  SavedOutline(sample_outline()),
  from_text: SavedOutline.read,
  area: :unsent,
)

// The latest that this tab has heard of. It's the sample's if none is saved, or it can't be read.
pub live saved = @slot.value

pub live is_unreadable = @slot.is_unreadable

// The browser had no room for the latest change, which is only in this tab.
pub live is_unsaved = @slot.has_failed

// The outline that's saved now, even if this tab hadn't heard of it.
pub fn read() -> Outline {
  @slot.read_again()
  @slot.value.outline.value
}

// Returns false, and writes nothing, if the outline that's saved isn't the `expected` one.
pub fn write_over(expected: Outline, next: Outline) -> Bool {
  @slot.change(it => {
    if it.outline.value != expected { return false }
    it.outline = format.Flat(copy next)
    true
  })
}

// Returns false if the browser couldn't keep them.
pub fn write_pending(pending: Pending) -> Bool {
  @slot.change(it => it.pending = copy pending)
  not @slot.has_failed
}

// Drops any pins that are waiting for this file, which won't be written.
pub fn withdraw_pending(file_name: Str) {
  if not @slot.value.waits_for(file_name) { return }
  @slot.change(it => if it.waits_for(file_name) { it.pending = none })
}

// Makes this tab's pins, now that their file is written. An edit that another tab has made
// meanwhile is kept. Otherwise the pins get the order that they have in `next`, so that after Undo
// the outline's download is as it was.
pub fn settle_pending(pending: Pending, next: Outline) {
  @slot.change(it => {
    settled = it.outline.value.with_pins(pending.changes)
    it.outline = format.Flat(if settled == next { copy next } else { settled })
    if it.waits_for(pending.file_name) { it.pending = none }
  })
}

// Makes any pins that were left waiting for this file, by a tab that closed just as it wrote it.
pub fn settle_abandoned(file_name: Str) {
  if @slot.value.waits_for(file_name) { @slot.change(it => it.settle(file_name)) }
}
