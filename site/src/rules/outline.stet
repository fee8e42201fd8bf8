// All that the volunteers decide: the categories, the pins, and how full a shelf may be.
import json { Json }
import ./apps { App }
import ./categories { Id, root }
import ./conditions { Condition }
import ./tree { Place, Tree }

pub type ShelfLimit = Int where it >= 1, "Enter 1 or more."

// `pins` gives the home of each pinned app, by the app's id.
pub type Outline {
  pub readonly tree: Tree,
  pub readonly pins: Map<Text, Id> = Map(),
  pub readonly shelf_limit: ShelfLimit = 150,
}
  claim every _, shelf in @pins { @tree.has(shelf) }, "has a pin in a category that's missing"

pub Outline is Json

pub type Change =
  | add(parent: Id, name: Text, condition: Condition)
  | redefine(id: Id, name: Text, condition: Condition)
  | move(id: Id, place: Place)
  | remove(id: Id)
  | split(id: Id, tags: List<Text>)
  | pin(app_id: Text, shelf: Id)
  | unpin(app_id: Text)
  | set_shelf_limit(ShelfLimit)

pub fn Outline.new(take tree: Tree) -> Outline { Outline { tree } }

pub fn Outline.is_pinned(self, app: App) -> Bool { @pins.has(app.id) }

pub fn Outline.home_of(self, app: App) -> Id {
  claim @tree.has(result)
  claim if @is_pinned(app) { @pins.get(app.id) == result } else { result == @tree.destination(app) }

  @pins.get(app.id) else @tree.destination(app)
}

// The ids of the apps that are pinned to a category, or to anything under it.
pub fn Outline.pins_within(self, top: Id) -> List<Text> {
  branch = @tree.branch(top)
  var app_ids = List<Text>()
  for app_id, shelf in @pins {
    if branch.has(shelf) { app_ids.push(app_id) }
  }

  app_ids
}

pub fn Outline.allows(self, change: Change) -> Bool {
  match change {
    :add(id, _, _) | :split(id, _) | :pin(_, id) => @tree.has(id)
    :redefine(id, _, _) => id != root and @tree.has(id)
    :move(id, place) => @tree.can_move(id, place)
    // Removing a pinned app's home would move the app, so it has to be unpinned first.
    :remove(id) => id != root and @tree.has(id) and not @has_pins_within(id)
    :unpin(_) | :set_shelf_limit(_) => true
  }
}

fn Outline.has_pins_within(self, top: Id) -> Bool {
  branch = @tree.branch(top)
  @pins.any((_, shelf) => branch.has(shelf))
}

spec fn is_about_pin_of(change: Change, app_id: Str) -> Bool {
  match change {
    :pin(named, _) | :unpin(named) => named == app_id
    else => false
  }
}

// Returns the outline after a change, or none if the change isn't allowed. Every edit comes through
// here, and so does every preview.
pub fn Outline.after(self, change: Change) -> Outline? {
  claim (result is not none) == @allows(change)
  claim if result is some(next) and change is :pin(app_id, shelf) { next.pins.get(app_id) == shelf }
  claim if result is some(next) and change is :unpin(app_id) { not next.pins.has(app_id) }

  // A pinned app stays put, whatever else is done.
  claim if result is some(next) {
    every app: App {
      if @is_pinned(app) and not is_about_pin_of(change, app.id) {
        next.is_pinned(app) and next.home_of(app) == @home_of(app)
      }
    }
  }

  if not @allows(change) { return none }
  var next = copy self
  match change {
    :add(parent, name, condition) => next.tree.add(parent, name, condition)
    :redefine(id, name, condition) => next.tree.redefine(id, name, condition)
    :move(id, place) => next.tree.move(id, place)
    :remove(id) => next.tree.remove(id)
    :split(id, tags) => next.tree.split(id, tags)
    :pin(app_id, shelf) => next.pins[app_id] = shelf
    :unpin(app_id) => _ = next.pins.swap_remove(app_id)
    :set_shelf_limit(limit) => next.shelf_limit = limit
  }

  next
}
