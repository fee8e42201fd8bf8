// The pane on the right, which shows whatever the person is busy with.
import ../state/changes
import ../state/drafts
import ../state/selection
import ./app_panel { AppPanel }
import ./editor_panel { EditorPanel }
import ./findings_panel { FindingsPanel }
import ./move_panel { DragPanel, MovePanel }
import ./remove_panel { RemovePanel }
import ./shelf_panel { ShelfPanel }

// When one panel gives way to another, the focus falls to this box, so the keyboard keeps its
// place.
pub view Details() {
  <aside class="details" tabindex="-1" aria-label="Details"><CurrentPanel/></aside>
}

view CurrentPanel() {
  if changes.drag is some(held) {
    <DragPanel held={held}/>
  } else if changes.proposal is some(:move(id, place)) {
    <MovePanel id={id} place={place}/>
  } else if changes.proposal is some(:remove(id)) {
    <RemovePanel id={id}/>
  } else if selection.app is some(app) {
    <AppPanel key={app.id} app={app}/>
  } else if drafts.draft is some(draft) {
    <EditorPanel key={(draft.original?.id, draft.parent)} draft={draft}/>
  } else if selection.shelf is some(shelf) {
    <ShelfPanel key={shelf} shelf={shelf}/>
  } else {
    <FindingsPanel/>
  }
}
