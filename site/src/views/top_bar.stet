import icons { Icon }
import ../state/catalog
import ../state/changes

pub view TopBar() {
  <header class="top-bar">
    <h1>"Categories That Fill Themselves"</h1>
    <button
      class="icon ghost"
      aria-label="Undo"
      data-tip="Undo"
      disabled={not catalog.can_undo}
      on.click={changes.undo()}
    >
      <Icon name={icons.undo_2}/>
    </button>
    <button
      class="icon ghost"
      aria-label="Redo"
      data-tip="Redo"
      disabled={not catalog.can_redo}
      on.click={changes.redo()}
    >
      <Icon name={icons.redo_2}/>
    </button>
  </header>
}
