// What the person is looking at.
import ../rules/categories { Id }
import ./catalog
import ./changes

var chosen_shelf: Id? = none

// What was chosen may since have been removed, by Undo or by another tab.
pub live shelf: Id? = if @chosen_shelf is some(id) and catalog.tree.has(id) { id } else { none }

pub fn show_shelf(id: Id) {
  changes.dismiss()
  @chosen_shelf = id
}

pub fn show_findings() {
  changes.dismiss()
  @chosen_shelf = none
}
