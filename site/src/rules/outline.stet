// All that the volunteers decide: the categories, the pins, and how full a shelf may be.
import json { Json }
import ./apps { App }
import ./categories { Category, Id, root }
import ./conditions { Condition }
import ./tree { Place, Tree, is_moved, is_split, redefined }

pub type ShelfLimit = Int where it >= 1, "Enter 1 or more."

// `pins` gives the home of each pinned app, by the app's id.
pub type Outline {
  pub readonly tree: Tree,
  pub readonly pins: Map<Text, Id> = Map(),
  pub readonly shelf_limit: ShelfLimit = 150,
}
  claim every _, shelf in @pins { @tree.has(shelf) }, "has a pin in a category that's missing"

pub Outline is Json

pub type Change =
  | add(parent: Id, name: Text, condition: Condition)
  | redefine(id: Id, name: Text, condition: Condition)
  | move(id: Id, place: Place)
  | remove(id: Id)
  | remove_all(ids: Set<Id>)
  | split(id: Id, tags: List<Text>)
  | pin(app_id: Text, shelf: Id)
  | unpin(app_id: Text)
  | set_shelf_limit(ShelfLimit)

pub fn Outline.new(take tree: Tree) -> Outline { Outline { tree } }

pub fn Outline.is_pinned(self, app: App) -> Bool { @pins.has(app.id) }

pub fn Outline.home_of(self, app: App) -> Id {
  claim @tree.has(result)
  claim if @is_pinned(app) { @pins.get(app.id) == result } else { result == @tree.destination(app) }

  @pins.get(app.id) else @tree.destination(app)
}

// The ids of the apps that are pinned to a category, or to anything under it.
pub fn Outline.pins_within(self, top: Id) -> List<Text> {
  claim every app_id: Text {
    result.has(app_id) == (@pins.get(app_id) is some(shelf) and @tree.branch(top).has(shelf))
  }

  branch = @tree.branch(top)
  var app_ids = List<Text>()
  for app_id, shelf in @pins {
    if branch.has(shelf) { app_ids.push(app_id) }
  }

  app_ids
}

pub fn Outline.allows(self, change: Change) -> Bool {
  match change {
    :add(id, _, _) | :split(id, _) | :pin(_, id) => @tree.has(id)
    :redefine(id, _, _) => id != root and @tree.has(id)
    :move(id, place) => @tree.can_move(id, place)
    // Removing a pinned app's home would move the app, so it has to be unpinned first.
    :remove(id) => id != root and @tree.has(id) and not @has_pins_within(id)
    // Nothing goes that isn't named, so each category's children have to be named too.
    :remove_all(ids) => ids.all(id => id != root and @tree.has(id))
      and @tree.has_whole_branches(ids)
      and not @pins.any((_, shelf) => ids.has(shelf))
    :unpin(_) | :set_shelf_limit(_) => true
  }
}

// No change is refused without a reason. The pins that the page lists are all that can stand in
// the way of a branch's removal.
pub proof fn refusals_have_reasons(outline: Outline, change: Change) {
  spec listed = outline.tree.categories
  claim outline.allows(change) == match change {
    :add(id, _, _) | :split(id, _) | :pin(_, id) => id == root or listed.any(it => it.id == id)
    :redefine(id, _, _) => listed.any(it => it.id == id)
    :move(id, place) => listed.any(it => it.id == id)
      and (place.parent == root or listed.any(it => it.id == place.parent))
      and not outline.tree.branch(id).has(place.parent)
      and (place.before is none
        or listed.any(it => it.id == place.before and it.id != id and it.parent == place.parent))
    :remove(id) => listed.any(it => it.id == id) and outline.pins_within(id).is_empty()
    :remove_all(ids) => (every id in ids { listed.any(it => it.id == id) })
      and (every it in listed {
        if ids.has(it.parent) { ids.has(it.id) }
      })
      and every _, shelf in outline.pins { not ids.has(shelf) }
    :unpin(_) | :set_shelf_limit(_) => true
  }
}

fn Outline.has_pins_within(self, top: Id) -> Bool {
  branch = @tree.branch(top)
  @pins.any((_, shelf) => branch.has(shelf))
}

spec fn is_about_pin_of(change: Change, app_id: Str) -> Bool {
  match change {
    :pin(named, _) | :unpin(named) => named == app_id
    else => false
  }
}

// What a change makes of the categories, whose order is the order that siblings are tried in.
spec fn is_tree_after(before: Tree, change: Change, after: Tree) -> Bool {
  match change {
    :add(parent, name, condition) => after.categories
      == before.categories + [Category { id: before.next_id, parent, name, condition }]
    :redefine(id, name, condition) =>
      after.categories == redefined(before.categories, id, name, condition)
    :move(id, place) => is_moved(before, after, id, place)
    :remove(id) =>
      after.categories == before.categories.filter(it => not before.branch(id).has(it.id))
    :remove_all(ids) => after.categories == before.categories.filter(it => not ids.has(it.id))
    :split(id, tags) => is_split(before, after, id, tags)
    :pin(_, _) | :unpin(_) | :set_shelf_limit(_) => after == before
  }
}

// Returns the outline after a change, or none if the change isn't allowed. Every edit comes through
// here, and so does its preview.
pub fn Outline.after(self, change: Change) -> Outline? {
  claim (result is not none) == @allows(change)
  claim if result is some(next) and change is :pin(app_id, shelf) { next.pins.get(app_id) == shelf }
  claim if result is some(next) and change is :unpin(app_id) { not next.pins.has(app_id) }

  // A change does what it says, and nothing else.
  claim if result is some(next) { is_tree_after(@tree, change, next.tree) }
  claim if result is some(next) {
    next.shelf_limit == if change is :set_shelf_limit(limit) { limit } else { @shelf_limit }
  }

  claim if result is some(next) {
    every app_id: Text {
      is_about_pin_of(change, app_id) or next.pins.get(app_id) == @pins.get(app_id)
    }
  }

  // No edit frees an id, so a later one can't give a deleted category's id to another.
  claim if result is some(next) { next.tree.next_id >= @tree.next_id }

  // A pinned app stays put, whatever else is done.
  claim if result is some(next) {
    every app: App {
      if @is_pinned(app) and not is_about_pin_of(change, app.id) {
        next.is_pinned(app) and next.home_of(app) == @home_of(app)
      }
    }
  }

  if not @allows(change) { return none }
  var next = copy self
  match change {
    :add(parent, name, condition) => next.tree.add(parent, name, condition)
    :redefine(id, name, condition) => next.tree.redefine(id, name, condition)
    :move(id, place) => next.tree.move(id, place)
    :remove(id) => next.tree.remove(id)
    :remove_all(ids) => next.tree.remove_all(ids)
    :split(id, tags) => next.tree.split(id, tags)
    :pin(app_id, shelf) => next.pins[app_id] = shelf
    :unpin(app_id) => _ = next.pins.swap_remove(app_id)
    :set_shelf_limit(limit) => next.shelf_limit = limit
  }

  next
}

// What an update of the apps does to the pins, by the apps' ids.
pub data PinChanges { made: Map<Text, Id> = Map(), removed: Set<Text> = Set() }
pub PinChanges is Json

pub fn PinChanges.between(before: Outline, after: Outline) -> PinChanges {
  claim if identical(before.tree, after.tree) {
    every app_id: Text {
      before.with_pins(result).pins.get(app_id) == after.pins.get(app_id)
    }
  }

  PinChanges {
    made: after.pins.filter((app_id, shelf) => before.pins.get(app_id) != shelf),
    removed: Set.of(before.pins.keys().filter(app_id => not after.pins.has(app_id))),
  }
}

// No pin is made in a category that's missing, as one is if another tab has just deleted it.
pub fn Outline.with_pins(self, changes: PinChanges) -> Outline {
  claim identical(result.tree, @tree) and result.shelf_limit == @shelf_limit
  claim every app_id: Text {
    result.pins.get(app_id)
      == if changes.made.get(app_id) is some(shelf) and @tree.has(shelf) {
        some(shelf)
      } else if changes.removed.has(app_id) {
        none
      } else {
        @pins.get(app_id)
      }
  }

  var next = copy self
  next.pins.retain((app_id, _) => not changes.removed.has(app_id))
  spec kept = next.pins
  for app_id, shelf in changes.made {
    invariant identical(next.tree, @tree) and next.shelf_limit == @shelf_limit
    invariant every other: Text {
      next.pins.get(other)
        == if changes.made.get(other) is some(made) and @tree.has(made) and not _rest.has(other) {
          some(made)
        } else {
          kept.get(other)
        }
    }

    if @tree.has(shelf) { next.pins[app_id] = shelf }
  }

  next
}
