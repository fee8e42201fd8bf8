// The apps of the chosen branch, or of the whole catalog, as a table to search.
import fields
import icons { Icon }
import extra/data_table
import ../rules/categories { Id, root }
import ../rules/names { branch_name, shelf_name }
import ../state/catalog
import ../state/selection
import ./description { Description }

data Listing { id: Text, name: Text, description: Text, tags: Text, shelf: Text, is_pinned: Bool }
Listing is fields.Fields

fn listings(top: Id, only_pinned: Bool) -> List<Listing> {
  names = Map.of(catalog.tree.branch(top).keys(), shelf => (shelf, shelf_name(catalog.tree, shelf)))
  var found = List<Listing>()
  for position, app in catalog.apps {
    shelf = names.get(catalog.shelving.homes[position]) else continue
    is_pinned = catalog.outline.is_pinned(app)
    if only_pinned and not is_pinned { continue }
    tags = app.tags.map(tag => "#{tag}").join(" ")
    found.push(Listing {
      id: app.id,
      name: app.name,
      description: app.description,
      tags,
      shelf,
      is_pinned,
    })
  }

  found
}

pub view AppTable() {
  var only_pinned = false

  live top = selection.shelf else root
  live rows = listings(@top, @only_pinned)
  live columns = [
    data_table.column("name", "App", cell_class: "wrap", also_shows: ["description"]),
    data_table.column("tags", "Tags", sortable: false, cell_class: "wrap"),
    data_table.column("shelf", "Shelf"),
  ]
  live table =
    data_table.table(@rows, row => row.id, @columns, default_sort: "name", is_paged: false)

  <div class="app-table">
    <div class="filters">
      <data_table.Search table={@table} label="Search {branch_name(catalog.tree, @top)}"/>
      <label><input type="checkbox" checked={edit @only_pinned}/>"Only pinned"</label>
      <span class="muted total">"{(@table.total else 0).with_commas()} shown"</span>
    </div>
    <data_table.Table
      table={@table}
      label="Apps"
      class="rows"
      empty={if @only_pinned { "No app is pinned here." } else { "No app lives here." }}
    >
      view cell(row, field) {
        match field {
          "name" => <NameCell row={row}/>
          "tags" => <span class="muted">{row.tags}</span>
          else => "{row.shelf}"
        }
      }
    </data_table.Table>
  </div>
}

view NameCell(row: Listing) {
  <button
    class="plain row-link app-name"
    aria-current={selection.app?.id == row.id}
    on.click={selection.show_app(row.id)}
  >
    {row.name}
    if row.is_pinned { <Icon name={icons.pin} aria-label="Pinned"/> }
  </button>
  <div class="muted about"><Description text={row.description}/></div>
}
