// Why a move leaves every category's children in the right order, and what a split or a
// removal does to a descent.
part of tree

// What `Tree.move` knows once it has found the branch and the gap, and has joined the pieces.
spec fn is_rejoined(
  categories: [Category],
  moving: Set<Id>,
  gap: Int,
  top: Category,
  moved: [Category],
) -> Bool {
  0 <= gap <= categories.size
    and moved
      == (categories[..gap].filter(it => not moving.has(it.id)) + [top]) + (
        categories.filter(it => moving.has(it.parent))
          + categories[gap..].filter(it => not moving.has(it.id))
      )
}

proof fn lands_in_place(
  categories: [Category],
  moving: Set<Id>,
  gap: Int,
  top: Category,
  place: Place,
  moved: [Category],
) {
  require is_rejoined(categories, moving, gap, top, moved)
  require gap == (categories.find_where(it => it.id == place.before) else categories.size)
  require top.parent == place.parent, not moving.has(place.parent)
  require every it in categories {
    moving.has(it.id) == (it.id == top.id or moving.has(it.parent))
  }

  require every it in categories { it.id != top.id or not moving.has(it.parent) }
  require every it in categories {
    it.id != place.before or it.parent == place.parent and it.id != top.id
  }

  claim every parent: Id {
    moved.filter(it => it.parent == parent) == children_after_move(categories, top, place, parent)
  } by {
    if moving.has(parent) {
      branch_keeps_order(categories, moving, gap, top, place, moved, parent)
    } else {
      rest_keeps_order(categories, moving, gap, top, place, moved, parent)
    }
  }
}

proof fn branch_keeps_order(
  categories: [Category],
  moving: Set<Id>,
  gap: Int,
  top: Category,
  place: Place,
  moved: [Category],
  parent: Id,
) {
  require is_rejoined(categories, moving, gap, top, moved)
  require moving.has(parent), top.parent != parent
  require every it in categories { it.parent != parent or moving.has(it.id) and it.id != top.id }
  claim moved.filter(it => it.parent == parent)
    == categories.filter(it => it.parent == parent and it.id != top.id)

  filter_none(categories[..gap].filter(it => not moving.has(it.id)), it => it.parent == parent)
  filter_none(categories[gap..].filter(it => not moving.has(it.id)), it => it.parent == parent)
  filter_twice(
    categories,
    it => moving.has(it.parent),
    it => it.parent == parent,
    it => it.parent == parent and it.id != top.id,
  )
}

proof fn rest_keeps_order(
  categories: [Category],
  moving: Set<Id>,
  gap: Int,
  top: Category,
  place: Place,
  moved: [Category],
  parent: Id,
) {
  require is_rejoined(categories, moving, gap, top, moved)
  require gap == (categories.find_where(it => it.id == place.before) else categories.size)
  require not moving.has(parent), top.parent == place.parent
  require every it in categories {
    it.parent != parent or moving.has(it.id) == (it.id == top.id)
  }

  require every it in categories {
    it.id != place.before or it.parent == place.parent and it.id != top.id
  }

  claim moved.filter(it => it.parent == parent)
    == children_after_move(categories, top, place, parent)

  front = categories[..gap].filter(it => it.parent == parent and it.id != top.id)
  back = categories[gap..].filter(it => it.parent == parent and it.id != top.id)
  others = categories.filter(it => it.parent == parent and it.id != top.id)
  prove others == front + back
  filter_none(categories.filter(it => moving.has(it.parent)), it => it.parent == parent)
  filter_twice(
    categories[..gap],
    it => not moving.has(it.id),
    it => it.parent == parent,
    it => it.parent == parent and it.id != top.id,
  )
  filter_twice(
    categories[gap..],
    it => not moving.has(it.id),
    it => it.parent == parent,
    it => it.parent == parent and it.id != top.id,
  )
  if parent == place.parent {
    prove moved.filter(it => it.parent == parent) == front + [top] + back
    prove every it in front { it.id != place.before }
    prove back.is_empty() or back[0].id == place.before
    prove (others.find_where(it => it.id == place.before) else others.size) == front.size
  }
}

// A split changes no app's descent until it has ended at the shelf that's split.
pub proof fn split_extends_descent(before: Tree, after: Tree, shelf: Id, tags: [Text], app: App) {
  require is_split(before, after, shelf, tags), before.has(shelf)
  claim every id: Id {
    if before.has(id) { after.is_reached(id, app) == before.is_reached(id, app) }
  } by {
    if before.has(id) {
      passes_in_front(after.categories, before.categories.size, id, app)
    }
  }

  claim every it in before.categories {
    if it.condition.accepts(app) {
      first_match(after.categories, it.parent, app)
        == first_match(before.categories, it.parent, app)
    }
  }

  claim every part in 0..tags.size {
    (before.is_reached(shelf, app)
        and first_match(after.categories, shelf, app) == before.next_id + part)
      == (before.destination(app) == shelf and app.first_tag_among(tags) == part)
  }

  ends_where_none_accepts(before.categories, shelf, app)
}

proof fn passes_in_front(categories: [Category], kept: Size, shelf: Id, app: App) {
  require kept <= categories.size, every at in kept..categories.size { categories[at].id != shelf }
  claim passes(categories, shelf, app) == passes(categories[..kept], shelf, app)

  if kept < categories.size {
    passes_in_front(categories[..categories.size - 1], kept, shelf, app)
  }
}

proof fn ends_where_none_accepts(categories: [Category], shelf: Id, app: App) {
  require is_in_order(categories), every it in categories { it.id != root and it.id != it.parent }
  claim (descend(categories, app) == shelf)
    == (passes(categories, shelf, app) and every it in categories { not takes(it, shelf, app) })
  claim if passes(categories, shelf, app) { lists(categories, shelf) }

  if not categories.is_empty() {
    ends_where_none_accepts(categories[..categories.size - 1], shelf, app)
  }
}

// Whole branches that have a category have all of its branch.
pub proof fn branch_is_least(tree: Tree, top: Id, ids: Set<Id>) {
  require tree.has_whole_branches(ids), ids.has(top)
  claim every id in tree.branch(top) { ids.has(id) }

  branch_is_least_in_front(tree, top, ids, tree.categories.size)
}

proof fn branch_is_least_in_front(tree: Tree, top: Id, ids: Set<Id>, count: Size) {
  require tree.has_whole_branches(ids), ids.has(top), count <= tree.categories.size
  claim every it in tree.categories[..count] { ids.has(it.id) or not tree.branch(top).has(it.id) }

  if count > 0 { branch_is_least_in_front(tree, top, ids, count - 1) }
}

// A descent ends in the branch of each shelf that it passes.
pub proof fn reached_is_above(tree: Tree, shelf: Id, app: App) {
  claim if tree.is_reached(shelf, app) { tree.branch(shelf).has(tree.destination(app)) }

  never_leaves(tree.categories, tree.branch(shelf), shelf, app)
}

proof fn never_leaves(categories: [Category], ids: Set<Id>, shelf: Id, app: App) {
  require ids.has(shelf), every it in categories { ids.has(it.id) or not ids.has(it.parent) }
  claim if passes(categories, shelf, app) { ids.has(descend(categories, app)) }

  if not categories.is_empty() {
    never_leaves(categories[..categories.size - 1], ids, shelf, app)
  }
}

// Removing whole branches changes no descent that ended outside them.
pub proof fn removal_keeps_descent(before: Tree, after: Tree, gone: Set<Id>, app: App) {
  require before.has_whole_branches(gone), not gone.has(before.destination(app))
  require after.categories == before.categories.filter(it => not gone.has(it.id))
  claim after.destination(app) == before.destination(app)

  descends_without(before.categories, gone, app)
}

proof fn descends_without(categories: [Category], gone: Set<Id>, app: App) {
  require every it in categories { gone.has(it.id) or not gone.has(it.parent) }
  require not gone.has(descend(categories, app))
  claim descend(categories.filter(it => not gone.has(it.id)), app) == descend(categories, app)

  if not categories.is_empty() {
    descends_without(categories[..categories.size - 1], gone, app)
  }
}
