// A category that's being written. It's kept here, and not in the form, so that it outlasts a look
// at an app or a drag.
import unicode
import ../rules/categories { Category, Id }
import ../rules/conditions { Condition }
import ../rules/outline { Change }

// A new category has no id yet.
pub data Draft { id: Id?, parent: Id, name: Text = "", condition: Condition = Condition {} }

pub var draft: Draft? = none
var original: Draft? = none

pub live has_changes = @draft != @original
pub live has_name = @draft is some(it) and not unicode.trim(it.name).is_empty()
pub live change: Change? = @draft.map(it => it.change())

fn Draft.change(self) -> Change {
  name = unicode.trim(@name)
  if @id is some(id) { :redefine(id, name, @condition) } else { :add(@parent, name, @condition) }
}

pub fn begin_new(parent: Id) { begin(Draft { id: none, parent }) }

pub fn begin_editing(category: Category) {
  begin(Draft {
    id: category.id,
    parent: category.parent,
    name: category.name,
    condition: category.condition,
  })
}

fn begin(fresh: Draft?) {
  @draft = fresh
  @original = fresh
}

pub fn close() { begin(none) }

pub fn close_if_unchanged() {
  if not @has_changes { close() }
}

pub fn set_name(name: Str) {
  if edit @draft is some(it) { it.name = name }
}

pub fn set_condition(condition: Condition) {
  if edit @draft is some(it) { it.condition = condition }
}
