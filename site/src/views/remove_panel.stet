// The removal of a category, which waits until nothing in its branch is pinned.
import icons { Icon }
import ../rules/categories { Id }
import ../rules/names { shelf_name }
import ../state/catalog
import ../state/changes
import ../state/edits
import ./effects { Effects }
import ./marks { Panel }

pub view RemovePanel(id: Id) {
  live branch = catalog.tree.branch(id)
  live pinned = catalog.outline.pins_within(id)

  <Panel title="Delete {shelf_name(catalog.tree, id)}">
    if changes.preview is some(preview) {
      if @branch.size > 1 {
        <p>
          "This also deletes the {(@branch.size - 1).with_noun("category", "categories")} inside it."
        </p>
      }
      <Effects preview={preview} shelves={@branch}/>
    } else if @pinned.is_empty() {
      <p>"It has already gone."</p>
    } else {
      <p>"A pinned app stays put, so its home can't be deleted. Unpin these first."</p>
      <ul class="lines pinned" tabindex="-1">
        for app_id in @pinned { <PinnedApp app_id={app_id}/> }
      </ul>
    }
    view footer() {
      <footer>
        <button on.click={changes.dismiss()}>"Cancel"</button>
        <button
          class="danger"
          disabled={not changes.can_accept}
          on.click={changes.accept_proposal()}
        >
          "Delete it"
        </button>
      </footer>
    }
  </Panel>
}

// A pin outlasts its app, which may come back in a later file.
view PinnedApp(app_id: Str) {
  name =
    catalog.apps.first_where(app => app.id == app_id)?.name else "{app_id} (not in this catalog)"

  <li>
    <span>{name}</span>
    <button class="small" aria-label="Unpin {name}" on.click={_ = edits.apply(:unpin(app_id))}>
      <Icon name={icons.pin_off}/>"Unpin"
    </button>
  </li>
}
