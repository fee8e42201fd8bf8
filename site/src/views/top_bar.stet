// The bar along the top, with the search for an app.
import icons { Icon }
import widgets/combobox
import ../rules/categories { root }
import ../rules/names { shelf_name }
import ../rules/search { search }
import ../state/catalog
import ../state/changes
import ../state/history
import ../state/saving
import ../state/selection
import ./files_dialog { FilesDialog }

pub view TopBar() {
  var shows_files = false

  <header class="top-bar">
    <h1>"Categories That Fill Themselves"</h1>
    if not catalog.is_loading { <AppSearch/> }
    <button
      class="icon ghost"
      aria-label="Undo"
      data-tip="Undo"
      disabled={not history.can_undo}
      on.click={changes.undo()}
    >
      <Icon name={icons.undo_2}/>
    </button>
    <button
      class="icon ghost"
      aria-label="Redo"
      data-tip="Redo"
      disabled={not history.can_redo}
      on.click={changes.redo()}
    >
      <Icon name={icons.redo_2}/>
    </button>
    <button
      class="ghost"
      aria-label="Files"
      disabled={catalog.is_loading or saving.is_updating}
      on.click={@shows_files = true}
    >
      <Icon name={icons.folder_open}/><span class="wide-only">"Files"</span>
    </button>
  </header>
  if @shows_files { <FilesDialog on.close={@shows_files = false}/> }
}

view AppSearch() {
  var typed = ""

  live matches = search(catalog.apps, @typed, 12)

  fn pick(position: Size) {
    @typed = ""
    selection.show_app(catalog.apps[position].id)
  }

  <div class="app-search">
    <combobox.Combobox
      id="search"
      aria-label="Find an app"
      placeholder="Find an app"
      mode={:auto_highlight}
      no_options="No app has that name."
      text={@typed}
      options={@matches.listed}
      on.input={@typed = value}
      on.pick={pick(value)}
    >
      view heading(_, index) {
        if index == 0 and @matches.more > 0 {
          <p class="muted more-matches" role="status">
            "The first {@matches.listed.size} matches. "
            if @matches.more == 1 {
              "There's 1 more."
            } else {
              "There are {@matches.more.with_commas()} more."
            }
          </p>
        }
      }

      view row(position) {
        <span class="match">
          {catalog.apps.get(position)?.name else ""}
          <small class="muted">
            {shelf_name(catalog.tree, catalog.shelving.homes.get(position) else root)}
          </small>
        </span>
      }
    </combobox.Combobox>
  </div>
}
