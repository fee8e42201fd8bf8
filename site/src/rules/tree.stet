// The categories, and how an app descends through them.
import json { Json }
import ./apps { App }
import ./conditions { Condition }

pub type Id = Int

// The whole catalog. It isn't a category, but it's the parent of those at the top, and the home of
// the apps that none of them accepts.
pub const root: Id = 0

pub data Category { key id: Id, parent: Id, name: Text, condition: Condition }
pub Category is Json

// Siblings are tried in the list's order. A parent always comes before its children, which rules
// out cycles, and lets an app descend in one pass over the list.
pub type Tree { pub readonly categories: List<Category> = [], pub readonly next_id: Id = 1 }
  claim @next_id > root
  claim every category in @categories { root < category.id < @next_id }
  claim has_unique_ids(@categories), "has two categories with the same id"
  claim has_parents_first(@categories), "has a category that doesn't come after its parent"

pub Tree is Json

pub fn has_unique_ids(categories: [Category]) -> Bool {
  every later in 0..categories.size {
    every earlier in 0..later { categories[earlier].id != categories[later].id }
  }
}

pub fn has_parents_first(categories: [Category]) -> Bool {
  every at, category in categories {
    category.parent == root or any earlier in 0..at { categories[earlier].id == category.parent }
  }
}

pub fn Tree.new() -> Tree { Tree {} }

pub fn Tree.has(self, id: Id) -> Bool {
  id == root or @categories.any(category => category.id == id)
}

pub fn Tree.get(self, id: Id) -> read Category? {
  @categories.first_where(category => category.id == id)
}

pub fn Tree.children(self, parent: Id) -> List<Category> {
  @categories.filter(category => category.parent == parent)
}

// One step of a descent: the first child of `parent` that accepts the app.
pub spec fn first_match(categories: [Category], parent: Id, app: App) -> Id? {
  categories.first_where(child => takes(child, parent, app))?.id
}

spec fn takes(child: Category, parent: Id, app: App) -> Bool {
  child.parent == parent and child.condition.accepts(app)
}

// Where the app's descent ends.
pub fn Tree.destination(self, app: App) -> Id {
  claim @has(result)

  descend(@categories, app)
}

fn descend(categories: [Category], app: App) -> Id {
  var here = root
  for category in categories {
    if category.parent == here and category.condition.accepts(app) { here = category.id }
  }

  here
}

// Every place that the app passes, from the root down.
pub fn Tree.route(self, app: App) -> List<Id> {
  // Each step is to the first child that accepts the app, and it stops only where none does.
  claim result.first() == root and result.last() == @destination(app)
  claim every step in 1..result.size {
    first_match(@categories, result[step - 1], app) == result[step]
  }

  claim first_match(@categories, @destination(app), app) is none

  var route: List<Id> = [root], here = root
  for at, category in @categories {
    invariant route.first() == root and route.last() == here
    invariant here == descend(@categories[..at], app)
    invariant every later in at..@categories.size { @categories[later].id != here }
    invariant every earlier in 0..at { not takes(@categories[earlier], here, app) }
    invariant every step in 1..route.size {
      first_match(@categories, route[step - 1], app) == route[step]
    }

    if category.parent == here and category.condition.accepts(app) {
      prove first_match(@categories, here, app) == category.id
      prove every earlier in 0..=at { @categories[earlier].parent != category.id }
      here = category.id
      route.push(here)
    }
  }

  route
}

// Adds a last child, so it can only take apps that would have stayed with its parent.
pub fn Tree.add(edit self, parent: Id, name: Str, take condition: Condition) {
  require @has(parent)
  claim @next_id == old @next_id + 1
  claim @categories == old @categories + [Category { id: old @next_id, parent, name, condition }]
  claim every app: App {
    before = (old self).destination(app)
    @destination(app)
      == if before == parent and condition.accepts(app) { old @next_id } else { before }
  }

  @categories.push(Category { id: @next_id, parent, name, condition })
  @next_id += 1
}
