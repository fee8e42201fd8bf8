// A change that's being considered, and its preview.
import widgets/toasts
import ../rules/categories { Id }
import ../rules/names { hue_of }
import ../rules/outline { Change }
import ../rules/previews { Preview }
import ../rules/tree { Place }
import ./catalog
import ./drafts
import ./edits
import ./history

// A move or a removal that's waiting for a yes or a no.
pub var proposal: Change? = none

// A category that's being dragged, and where it would land if it were let go now.
pub data Drag { id: Id, place: Place? = none }
pub var drag: Drag? = none

// A suggestion that the pointer or the focus is on.
var glimpsed: Change? = none

pub live is_considering = @proposal is not none or @drag is not none

pub live change: Change? = if @drag is some(held) {
  held.place.map(place => Change.move(held.id, place))
} else {
  @proposal else drafts.change else @glimpsed
}

// It's none if there's nothing to preview, or if the outline no longer allows the change.
pub live preview: Preview? = preview_of(@change)

// A move may be proposed at the category's own place, as a start for further steps.
pub live can_accept = @preview is not none
  and not (@proposal is some(:move(id, place)) and catalog.tree.place_of(id) == place)

pub live next_shelving = @preview?.after else catalog.shelving

// The tree to draw. It has any categories that a preview would add, but doesn't follow a move or a
// removal, so that what's on the screen holds still.
pub live tree_with_additions = if @preview is some(it)
    and it.outline.tree.next_id > catalog.tree.next_id {
  it.outline.tree
} else {
  catalog.tree
}

fn preview_of(considered: read Change?) -> Preview? {
  Preview(catalog.outline, try catalog.outline.after(try considered), catalog.answers)
}

pub fn hue(shelf: Id) -> Int? { hue_of(@tree_with_additions, shelf) }

pub fn propose(change: Change) { @proposal = change }

pub fn glimpse(suggested: Change?) { @glimpsed = suggested }

pub fn dismiss() {
  @proposal = none
  @drag = none
  @glimpsed = none
}

pub type Gesture = drag | glimpse

unique type GestureGuard { gesture: Gesture } cleanup end(gesture)

fn end(gesture: Gesture) {
  match gesture {
    :drag => @drag = none
    :glimpse => @glimpsed = none
  }
}

// A removed element never hears the pointer or the focus leave it. So a view that begins a gesture
// awaits this in a task, which is stopped when the view goes.
pub fn end_when_stopped(gesture: Gesture) {
  _guard = GestureGuard { gesture }
  await until false
}

pub fn accept_proposal() {
  if @can_accept and @proposal is some(change) { _ = carry_out(copy change) }
}

pub fn lift(id: Id) {
  dismiss()
  @drag = Drag { id }
}

pub fn aim(place: Place?) {
  if @drag is some(held) and held.place != place { @drag = Drag { id: held.id, place } }
}

pub fn drop() {
  held = replace(edit @drag, none) else return
  if held.place is some(place) { _ = carry_out(:move(held.id, place)) }
}

// Makes a change, and says how many apps it moved. Returns false if it was refused.
pub fn carry_out(change: Change) -> Bool {
  moved = (preview_of(change) else return false).movers.size
  if not edits.apply(change) { return false }
  dismiss()
  if moved > 0 {
    toasts.show("{moved.with_noun("app", "apps")} moved.", duration: 3s)
  }

  true
}

pub fn undo() {
  dismiss()
  history.take_step(:back)
}

pub fn redo() {
  dismiss()
  history.take_step(:forward)
}
