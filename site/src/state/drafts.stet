// A category that's being written. It's kept here, and not in the form, so that it outlasts a look
// at an app or a drag.
import unicode
import ../rules/categories { Category, Id }
import ../rules/conditions { Condition }
import ../rules/draft { Draft }
import ../rules/outline { Change }
import ./catalog

pub var draft: Draft? = none

pub live has_changes = @draft is some(it) and it.has_changes()
pub live has_name = @draft is some(it) and not unicode.trim(it.name).is_empty()
pub live change: Change? = @draft?.change_to(catalog.outline)

pub fn begin_new(parent: Id) { @draft = Draft { original: none, parent } }

pub fn begin_editing(category: Category) { @draft = Draft.of(category) }

pub fn close() { @draft = none }

pub fn close_if_unchanged() {
  if not @has_changes { close() }
}

pub fn set_name(name: Str) {
  if edit @draft is some(it) { it.name = name }
}

pub fn set_condition(condition: Condition) {
  if edit @draft is some(it) { it.condition = condition }
}
