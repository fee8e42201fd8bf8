// Why a category's thefts account for every app that it wants.
part of findings

proof fn thief_is_earlier(thief: Id, category: Category, outline: Outline, apps: [App]) {
  require outline.tree.categories.has(category), thief != category.id
  require taken_by(thief, outline, category, apps) > 0
  claim is_earlier_sibling(outline.tree.categories, thief, category)
}

proof fn wanted_are_taken(category: Category, outline: Outline, apps: [App]) {
  require outline.tree.categories.has(category)
  claim taken_by(category.id, outline, category, apps)
      + thieves_of(category, outline, apps).sum(it => taken_by(it.id, outline, category, apps))
    == apps.count(app => wants(outline, category, app))

  listed = outline.tree.categories
  siblings_take_all(category, outline, apps)
  at = listed.find(category) else return
  sum_differs_at(
    listed,
    at,
    it => if it.parent == category.parent { taken_by(it.id, outline, category, apps) } else { 0 },
    it => if it.parent == category.parent
        and it.id != category.id
        and taken_by(it.id, outline, category, apps) > 0 {
      taken_by(it.id, outline, category, apps)
    } else {
      0
    },
  )
}

proof fn siblings_take_all(category: Category, outline: Outline, apps: [App]) {
  require outline.tree.categories.has(category)
  claim outline.tree.categories.sum(it => if it.parent == category.parent {
    taken_by(it.id, outline, category, apps)
  } else {
    0
  }) == apps.count(app => wants(outline, category, app))

  listed = outline.tree.categories
  last = apps.last() else return
  rest = apps[..apps.size - 1]
  siblings_take_all(category, outline, rest)
  if wants(outline, category, last) {
    at = listed.find_where(it => it.parent == category.parent and it.condition.accepts(last))
      else return
    prove first_match(listed, category.parent, last) == listed[at].id
    sum_differs_at(
      listed,
      at,
      it => if it.parent == category.parent { taken_by(it.id, outline, category, apps) } else { 0 },
      it => if it.parent == category.parent { taken_by(it.id, outline, category, rest) } else { 0 },
    )
  } else {
    sum_same(
      listed,
      it => if it.parent == category.parent { taken_by(it.id, outline, category, apps) } else { 0 },
      it => if it.parent == category.parent { taken_by(it.id, outline, category, rest) } else { 0 },
    )
  }
}
