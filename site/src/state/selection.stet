// What the person is looking at: a shelf, an app that's shown in front of it, or neither.
import ../rules/apps { App }
import ../rules/categories { Id }
import ./catalog
import ./changes
import ./drafts

var chosen_shelf: Id? = none
var chosen_app: Text? = none

// What was chosen may since have been removed, by Undo or by another tab.
pub live shelf: Id? = if @chosen_shelf is some(id) and catalog.tree.has(id) { id } else { none }
pub live app_position = catalog.apps.find_where(it => it.id == @chosen_app)
pub live app: App? = @app_position.map(position => catalog.apps[position])

// The categories from the top down to the chosen app's home.
pub live app_lineage = if @app is some(it) {
  catalog.tree.lineage(catalog.outline.home_of(it))
} else {
  []
}

pub fn show_shelf(id: Id) {
  changes.dismiss()
  drafts.close_if_unchanged()
  @chosen_shelf = id
  @chosen_app = none
}

pub fn show_app(id: Str) {
  changes.dismiss()
  @chosen_app = id
}

pub fn new_category(parent: Id) {
  changes.dismiss()
  @chosen_app = none
  drafts.begin_new(parent)
}

pub fn clear() {
  changes.dismiss()
  drafts.close()
  @chosen_shelf = none
  @chosen_app = none
}

// Closes whatever is in front, though never a form that has changes.
pub fn go_back() {
  if changes.is_considering { return changes.dismiss() }
  changes.glimpse(none)
  if @app is not none {
    @chosen_app = none
  } else if drafts.draft is not none {
    drafts.close_if_unchanged()
  } else {
    @chosen_shelf = none
  }
}
