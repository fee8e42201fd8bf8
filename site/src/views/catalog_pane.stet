// The pane in the middle, which shows the catalog as a picture or as a table. On a narrow screen it
// has the outline too.
import widgets/tabs
import ../state/catalog
import ./app_table { AppTable }
import ./marks { apps_text }
import ./outline_pane { OutlinePane }
import ./shelves { Shelves }

pub table Display | label: Str {
  shelves         | "Shelves"
  outline         | "Outline"
  list            | "List"
}

pub view CatalogPane(displays: [Display]) {
  var display = Display.shelves

  <section class="pane" aria-label="Catalog">
    <header>
      <tabs.Tabs
        id="display"
        aria-label="Show the catalog as"
        items={displays}
        selected={@display}
        on.select={@display = value}
      >
        view label(it) { {it.label} }
      </tabs.Tabs>
      <span class="muted source">
        {apps_text(catalog.apps.size)}
        if catalog.shows_sample_apps { ", all made up" }
      </span>
    </header>
    <tabs.Panel id="display" class="display">
      match @display {
        :shelves => {
          <Shelves/>
          <Legend/>
        }
        :outline => <OutlinePane/>
        :list => <AppTable/>
      }
    </tabs.Panel>
  </section>
}

view Legend() {
  <ul class="legend" aria-label="Key">
    <li>
      <span class="dot"></span>
      "An app"
      <span class="wide-only">"(click it to see why it's there)"</span>
    </li>
    <li><span class="dot square"></span>"Pinned"</li>
    <li><span class="dot ring"></span>"Would leave"</li>
    <li><span class="dashes"></span>"Limit of {catalog.outline.shelf_limit.with_commas()}"</li>
  </ul>
}
