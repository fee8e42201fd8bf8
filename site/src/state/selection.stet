// What the person is looking at: a shelf, an app that's shown in front of it, or neither.
import ../rules/apps { App }
import ../rules/categories { Id }
import ../rules/names { lineage }
import ./catalog
import ./changes

var chosen_shelf: Id? = none
var chosen_app: Text? = none

// What was chosen may since have been removed, by Undo or by another tab.
pub live shelf: Id? = if @chosen_shelf is some(id) and catalog.tree.has(id) { id } else { none }
pub live app_position = catalog.apps.find_where(it => it.id == @chosen_app)
pub live app: App? = @app_position.map(position => catalog.apps[position])

// The categories from the top down to the chosen app's home.
pub live app_lineage = if @app is some(it) {
  lineage(catalog.tree, catalog.outline.home_of(it))
} else {
  []
}

pub fn show_shelf(id: Id) {
  changes.dismiss()
  @chosen_shelf = id
  @chosen_app = none
}

pub fn show_app(id: Str) {
  changes.dismiss()
  @chosen_app = id
}

// Goes from an app to the shelf behind it, and from a shelf to the findings.
pub fn go_back() {
  changes.dismiss()
  if @app is none { @chosen_shelf = none }
  @chosen_app = none
}
