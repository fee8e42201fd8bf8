// A change that's being considered, and its preview.
import widgets/toasts
import ../rules/categories { Id }
import ../rules/names { hue_of }
import ../rules/outline { Change }
import ../rules/previews { Preview }
import ./catalog

// A move that's waiting for a yes or a no.
pub var proposal: Change? = none

// It's none if there's nothing to preview, or if the outline no longer allows the change.
pub live preview: Preview? = preview_of(@proposal)

pub live next_shelving = @preview?.after else catalog.shelving

// The tree to draw. It has any categories that a preview would add, but doesn't follow a move or a
// removal, so that what's on the screen holds still.
pub live tree_with_additions = if @preview is some(it)
    and it.outline.tree.next_id > catalog.tree.next_id {
  it.outline.tree
} else {
  catalog.tree
}

fn preview_of(change: Change?) -> Preview? {
  Preview(catalog.outline, try catalog.outline.after(try change), catalog.apps)
}

pub fn hue(shelf: Id) -> Int? { hue_of(@tree_with_additions, shelf) }

pub fn propose(change: Change) { @proposal = change }

pub fn dismiss() { @proposal = none }

pub fn accept_proposal() {
  if @proposal is some(change) { _ = carry_out(copy change) }
}

// Makes a change, and says how many apps it moved. Returns false if it was refused.
pub fn carry_out(change: Change) -> Bool {
  moved = (preview_of(change) else return false).movers.size
  if not catalog.apply(change) { return false }
  dismiss()
  if moved > 0 {
    toasts.show("{moved.with_noun("app", "apps")} moved.", duration: 3s)
  }

  true
}

pub fn undo() {
  dismiss()
  catalog.undo_change()
}

pub fn redo() {
  dismiss()
  catalog.redo_change()
}
