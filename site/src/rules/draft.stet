// A category that's being written, and what saving it would change.
import unicode
import ./categories { Category, Id }
import ./conditions { Condition }
import ./outline { Change, Outline }

// `original` is the category as it was when the form opened, and a new one has none.
pub data Draft {
  original: Category?,
  parent: Id,
  name: Text = "",
  condition: Condition = Condition {},
}

pub fn Draft.of(category: Category) -> Draft {
  Draft {
    original: category,
    parent: category.parent,
    name: category.name,
    condition: category.condition,
  }
}

pub fn Draft.has_changes(self) -> Bool {
  @name != (@original?.name else "") or @condition != (@original?.condition else Condition {})
}

// It's none if Undo or another tab has changed or removed the category since the form opened, or
// has given its id to another.
pub fn Draft.change_to(self, outline: Outline) -> Change? {
  // Saving loses no name or condition but those that the form began with.
  claim if result is some(change) and outline.after(change) is some(next) {
    every it in outline.tree.categories {
      next.tree.categories.has(it)
        or @original is some(seen) and it == Category { ..seen, parent: it.parent }
    }
  }

  // Nothing else that has happened to the outline holds it up, even a move of its category.
  claim if @original is none { result is not none }
  claim every it in outline.tree.categories {
    if @original is some(seen) and it == Category { ..seen, parent: it.parent } {
      result is not none
    }
  }

  name = unicode.trim(@name)
  original = @original else return :add(@parent, name, @condition)
  current = try outline.tree.get(original.id)
  if current.name != original.name or current.condition != original.condition { return none }
  :redefine(original.id, name, @condition)
}
