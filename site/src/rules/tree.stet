// The tree of categories, and how an app descends through them.
import json { Json }
import ./apps { App }
import ./categories { Category, Id, has_every_parent, is_in_order, join, keep, lists, root }
import ./conditions { Condition }
import ./proofs/list_facts { filter_twice }
import ./tags_and_words { name_for_tag }

part proofs/tree

// Siblings are tried in the list's order. A parent always comes before its children, which rules
// out cycles, and lets an app descend in one pass over the list.
pub type Tree { pub readonly categories: List<Category> = [], pub readonly next_id: Id = 1 }
  claim @next_id > root
  claim every category in @categories { root < category.id < @next_id }
  claim is_in_order(@categories), "repeats an id, or has a category before its parent"
  claim has_every_parent(@categories), "has a category whose parent is missing"

pub Tree is Json

pub fn Tree.new() -> Tree { Tree {} }

pub fn Tree.has(self, id: Id) -> Bool { lists(@categories, id) }

pub fn Tree.get(self, id: Id) -> read Category? {
  @categories.first_where(category => category.id == id)
}

pub fn Tree.children(self, parent: Id) -> List<Category> {
  @categories.filter(category => category.parent == parent)
}

// The categories from the top of the outline down to this one. It's empty for the root.
pub fn Tree.lineage(self, shelf: Id) -> List<Id> {
  var ids = List<Id>(), here = shelf
  while @get(here) is some(category) {
    ids.push(here)
    here = category.parent
  }

  ids.reversed()
}

// Every shelf in the order that an outline is read, with each category's children right after it.
pub fn Tree.reading_order(self) -> List<Id> {
  var ordered = List<Id>(), waiting: List<Id> = [root]
  while waiting.pop() is some(id) {
    ordered.push(id)
    waiting.append(@children(id).map(child => child.id).reversed())
  }

  ordered
}

// One step of a descent: the first child of `parent` that accepts the app.
pub spec fn first_match(categories: [Category], parent: Id, app: App) -> Id? {
  categories.first_where(child => takes(child, parent, app))?.id
}

spec fn takes(child: Category, parent: Id, app: App) -> Bool {
  child.parent == parent and child.condition.accepts(app)
}

// Where the app's descent ends.
pub fn Tree.destination(self, app: App) -> Id {
  claim @has(result)

  descend(@categories, app)
}

fn descend(categories: [Category], app: App) -> Id {
  var here = root
  for category in categories {
    if category.parent == here and category.condition.accepts(app) { here = category.id }
  }

  here
}

// Whether the app's descent passes this shelf or ends there. `route` is proved to list just these.
pub spec fn Tree.is_reached(self, shelf: Id, app: App) -> Bool { passes(@categories, shelf, app) }

spec fn passes(categories: [Category], shelf: Id, app: App) -> Bool {
  descend(categories, app) == shelf
    or not categories.is_empty() and passes(categories[..categories.size - 1], shelf, app)
}

// Each step is to the first child that accepts the app, and it stops only where none does.
pub spec fn Tree.is_route(self, route: [Id], app: App) -> Bool {
  route.first() == root
    and route.last() == @destination(app)
    and (every step in 1..route.size {
      first_match(@categories, route[step - 1], app) == route[step]
    })
    and first_match(@categories, @destination(app), app) is none
    and every shelf: Id { route.has(shelf) == @is_reached(shelf, app) }
}

// Every place that the app passes, from the root down.
pub fn Tree.route(self, app: App) -> List<Id> {
  claim @is_route(result, app)

  @route_by(app, at => @categories[at].condition.accepts(app))
}

// `is_accepted` says whether the category at a position in the list accepts the app.
pub fn Tree.route_by(self, app: App, is_accepted: fn(Size) -> Bool) -> List<Id> {
  proved require every at, category in @categories {
    is_accepted(at) == category.condition.accepts(app)
  }

  claim @is_route(result, app)

  var route: List<Id> = [root], here = root
  for at, category in @categories {
    invariant route.first() == root and route.last() == here
    invariant here == descend(@categories[..at], app)
    invariant every shelf: Id { route.has(shelf) == passes(@categories[..at], shelf, app) }

    invariant every later in at..@categories.size { @categories[later].id != here }
    invariant every earlier in 0..at { not takes(@categories[earlier], here, app) }
    invariant every step in 1..route.size {
      first_match(@categories, route[step - 1], app) == route[step]
    }

    if category.parent == here and is_accepted(at) {
      prove first_match(@categories, here, app) == category.id
      prove every earlier in 0..=at { @categories[earlier].parent != category.id }
      here = category.id
      route.push(here)
    }
  }

  route
}

// Adds a last child, so it can only take apps that would have stayed with its parent.
pub fn Tree.add(edit self, parent: Id, name: Str, take condition: Condition) {
  require @has(parent)
  claim @next_id == old @next_id + 1
  claim @categories == old @categories + [Category { id: old @next_id, parent, name, condition }]
  claim every app: App {
    before = (old self).destination(app)
    @destination(app)
      == if before == parent and condition.accepts(app) { old @next_id } else { before }
  }

  @categories.push(Category { id: @next_id, parent, name, condition })
  @next_id += 1
}

// Adds a last child for each tag. Their ids run on from `next_id`.
pub fn Tree.split(edit self, parent: Id, tags: [Text]) {
  require @has(parent)
  claim is_split(old self, self, parent, tags)
  claim every other: Id {
    if (old self).has(other) { @has(other) }
  }

  claim every app: App {
    @destination(app) == after_split((old self).destination(app), app, parent, tags, old @next_id)
  }

  for tag in tags { @add(parent, name_for_tag(tag), Condition.tagged(tag)) }
}

// The categories that were there are as they were, and each new one asks for its tag alone.
pub spec fn is_split(before: Tree, after: Tree, parent: Id, tags: [Text]) -> Bool {
  kept = before.categories.size
  after.next_id == before.next_id + tags.size
    and after.categories.size == kept + tags.size
    and after.categories[..kept] == before.categories
    and every part, tag in tags {
      added = after.categories[kept + part]
      added.id == before.next_id + part
        and added.parent == parent
        and added.condition == Condition.tagged(tag)
    }
}

pub spec fn after_split(before: Id, app: App, parent: Id, tags: [Text], first_id: Id) -> Int {
  if before == parent and app.first_tag_among(tags) is some(part) {
    first_id + part
  } else {
    before
  }
}

// A category's id, and those of everything under it.
pub fn Tree.branch(self, top: Id) -> Set<Id> {
  claim result.has(top)
  claim every category in @categories {
    result.has(category.id) == (category.id == top or result.has(category.parent))
  }

  claim every category in @categories {
    if category.id == top { not result.has(category.parent) }
  }

  claim every id in result { id == top or id != root and @has(id) }

  var ids = Set.of([top])
  for at, category in @categories {
    invariant ids.has(top)
    invariant every id in ids {
      id == top or any done in 0..at { @categories[done].id == id }
    }

    invariant every waiting in @categories[at..] {
      if waiting.id == top {
        every id in ids { id == top }
      }
    }

    invariant every done in @categories[..at] {
      if done.id == top { not ids.has(done.parent) }
    }

    invariant every done in @categories[..at] {
      ids.has(done.id) == (done.id == top or ids.has(done.parent))
    }

    if ids.has(category.parent) { ids.add(category.id) }
  }

  ids
}

pub fn Tree.redefine(edit self, id: Id, name: Str, take condition: Condition) {
  claim @categories == redefined(old @categories, id, name, condition)
  claim @next_id == old @next_id
  claim every other: Id { @has(other) == (old self).has(other) }

  at = @categories.find_where(category => category.id == id) else return
  @categories[at] = Category { ..@categories[at], name, condition }
}

pub spec fn redefined(
  categories: [Category],
  id: Id,
  name: Str,
  condition: Condition,
) -> [Category] {
  categories.map(it => if it.id == id { Category { ..it, name, condition } } else { it })
}

// Removes a category with everything under it.
pub fn Tree.remove(edit self, id: Id) {
  require id != root
  spec gone = (old self).branch(id)
  claim @categories == (old @categories).filter(category => not gone.has(category.id))
  claim @next_id == old @next_id
  claim every other: Id {
    @has(other) == ((old self).has(other) and not gone.has(other))
  }

  removed = @branch(id)
  @categories = keep(@categories, category => not removed.has(category.id))
}

// Whether everything under each of these categories is among them too.
pub fn Tree.has_whole_branches(self, ids: Set<Id>) -> Bool {
  @categories.all(category => ids.has(category.id) or not ids.has(category.parent))
}

// Removes just these categories.
pub fn Tree.remove_all(edit self, ids: Set<Id>) {
  require not ids.has(root), @has_whole_branches(ids)
  claim @categories == (old @categories).filter(category => not ids.has(category.id))
  claim @next_id == old @next_id
  claim every other: Id {
    @has(other) == ((old self).has(other) and not ids.has(other))
  }

  @categories = keep(@categories, category => not ids.has(category.id))
}

// Among the children of `parent`, just before the child `before`, or else last.
pub data Place { parent: Id, before: Id? = none }

pub fn Tree.place_of(self, id: Id) -> Place? {
  parent = (try @get(id)).parent
  siblings = @children(parent).map(child => child.id)
  Place { parent, before: siblings.get((try siblings.find(id)) + 1) }
}

// A category can't go inside itself, or beside one that has another parent.
pub fn Tree.can_move(self, id: Id, place: Place) -> Bool {
  is_beside_a_child = match place.before {
    some(next) => next != id and @categories.any(it => it.id == next and it.parent == place.parent)
    none => true
  }

  id != root
    and @has(id)
    and @has(place.parent)
    and is_beside_a_child
    and not @branch(id).has(place.parent)
}

// The children of `parent` once a category has moved: the others in the order that they had, with
// that one just before `place.before`, or else last.
spec fn children_after_move(
  categories: [Category],
  moved: Category,
  place: Place,
  parent: Id,
) -> [Category] {
  others = categories.filter(it => it.parent == parent and it.id != moved.id)
  if parent != place.parent { return others }
  at = others.find_where(it => it.id == place.before) else others.size
  others[..at] + [moved] + others[at..]
}

pub spec fn is_moved(before: Tree, after: Tree, id: Id, place: Place) -> Bool {
  before.get(id) is some(category) and every parent: Id {
    after.categories.filter(it => it.parent == parent) == children_after_move(
      before.categories,
      Category { ..category, parent: place.parent },
      place,
      parent,
    )
  }
}

// Moves a category with everything under it.
pub fn Tree.move(edit self, id: Id, place: Place) {
  require @can_move(id, place)
  claim is_moved(old self, self, id, place)
  claim @next_id == old @next_id
  claim every other in old @categories { other.id == id or @categories.has(other) }
  claim every other: Id { @has(other) == (old self).has(other) }

  // The branch goes into the gap in one piece. The gap is after the new parent, so parents stay
  // first.
  moving = @branch(id)
  gap = @categories.find_where(category => category.id == place.before) else @categories.size
  ahead = keep(@categories[..gap], category => not moving.has(category.id))
  behind = keep(@categories[gap..], category => not moving.has(category.id))
  top = Category { ..@get(id) else panic("can_move found it"), parent: place.parent }
  under = keep(@categories, category => moving.has(category.parent))
  spec new_top = top
  prove every other in behind { other.id != place.parent }
  prove every other in @categories {
    other.id == id or ahead.has(other) or under.has(other) or behind.has(other)
  }

  moved = join(join(ahead, [top]), join(under, behind))
  prove ahead == @categories[..gap].filter(it => not moving.has(it.id))
  prove behind == @categories[gap..].filter(it => not moving.has(it.id))
  prove under == @categories.filter(it => moving.has(it.parent))
  prove moved == (ahead + [new_top]) + (under + behind)
  prove moved.has(new_top) and new_top.id == id
  prove every other in ahead { moved.has(other) }
  prove every other in under { moved.has(other) }
  prove every other in behind { moved.has(other) }
  prove every other in @categories { other.id == id or moved.has(other) }
  prove every other in moved { identical(other, new_top) or @categories.has(other) }
  prove every other: Id { lists(moved, other) == lists(@categories, other) }
  prove every other in moved {
    other.parent != other.id and lists(@categories, other.parent)
  }

  proof lands_in_place(@categories, moving, gap, new_top, place, moved)
  @categories = moved
}
