// A move of a category that hasn't been made yet.
import ../rules/categories { Id, root }
import ../rules/names { shelf_name }
import ../rules/tree { Place }
import ../state/catalog
import ../state/changes
import ./effects { Effects }
import ./marks { Panel }

pub view MovePanel(id: Id, place: Place) {
  <Panel title="Move {shelf_name(catalog.tree, id)}">
    if changes.preview is some(preview) {
      <p class="destination">{describe(place)}</p>
      <Effects preview={preview} shelves={catalog.tree.branch(id)}/>
    } else {
      <p>"The outline has changed, and this move is no longer possible."</p>
    }
    view footer() {
      <footer>
        <button on.click={changes.dismiss()}>"Cancel"</button>
        <button
          class="primary"
          autofocus
          disabled={changes.preview is none}
          on.click={changes.accept_proposal()}
        >
          "Move it"
        </button>
      </footer>
    }
  </Panel>
}

fn describe(place: Place) -> Text {
  level = if place.parent == root {
    "at the top level"
  } else {
    "in {shelf_name(catalog.tree, place.parent)}"
  }

  if place.before is some(next) {
    "Above {shelf_name(catalog.tree, next)}, {level}"
  } else {
    "Last {level}"
  }
}
