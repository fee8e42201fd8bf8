import ../testing/outlines { changed }
import ../testing/sketches { CategorySketch, Letter, condition_from, tagged, tree_of }
import ./answers { Answers }
import ./shelving { Shelving }

const chess = tagged("game board")
const shop = Outline(tree_of([(0, "game"), (0, "music"), (1, "board"), (2, "radio")]))

test "a pin holds an app in a category that wouldn't accept it, until it's unpinned" {
  pinned =
    changed(shop, [:pin(chess.id, 2), :add(2, "All", Condition {}), :move(2, Place { parent: 3 })])
  expect shop.home_of(chess) == 3 and pinned.home_of(chess) == 2
  expect changed(pinned, [:unpin(chess.id)]).home_of(chess) == 3
}

test "a branch can't be removed while an app is pinned anywhere in it" {
  pinned = changed(shop, [:pin(chess.id, 4)])
  expect pinned.pins_within(2) == [chess.id] and pinned.pins_within(1).is_empty()
  expect pinned.after(:remove(2)) is none and pinned.after(:remove(4)) is none
  expect pinned.after(:remove(1)) is not none
}

test "several categories are removed together, or none is" {
  pinned = changed(shop, [:pin(chess.id, 1)])
  expect changed(pinned, [:remove_all(Set.of([2, 3, 4]))]).tree.categories.map(it => it.id) == [1]

  // These would take a pin, a child that isn't named, a missing category and the root.
  expect pinned.after(:remove_all(Set.of([1, 3, 4]))) is none
  expect shop.after(:remove_all(Set.of([2, 3]))) is none
  expect shop.after(:remove_all(Set.of([3, 9]))) is none
  expect shop.after(:remove_all(Set.of([root, 1, 2, 3, 4]))) is none
}

test "a change that names a missing category is refused" {
  expect shop.after(:pin(chess.id, 9)) is none
  expect shop.after(:add(9, "", Condition {})) is none
  expect shop.after(:redefine(root, "", Condition {})) is none
  expect shop.after(:remove(root)) is none
}

test "saved pins have to name a category that exists" {
  saved = json.encode(changed(shop, [:pin("x", 4)]))
  expect json.try_decode<Outline>(saved) == changed(shop, [:pin("x", 4)])
  expect json.try_decode<Outline>(saved.replace(`"x":4`, `"x":5`)) is none
}

test "a shelf holds its own apps, and a branch holds those under it too" {
  shelving =
    Shelving(shop, Answers([chess, tagged("game"), tagged("news"), tagged("board game music")]))
  expect shelving.homes == [3, 1, 0, 3]
  expect shelving.positions_on(3) == [0, 3]
  expect shelving.count(1) == 1 and shelving.count_within(shop.tree.branch(1)) == 3
}

// An outline as README.md words it. Only the order among siblings matters in `rows`, so a move is
// just a removal and an insertion.
data Model {
  rows: List<Category> = [],
  pins: Map<Text, Id> = Map(),
  limit: Int = 150,
  last_id: Id = root,
}

fn Model.row(self, id: Id) -> Size? { @rows.find_where(it => it.id == id) }

fn Model.exists(self, id: Id) -> Bool { id == root or @row(id) is not none }

fn Model.is_within(self, id: Id, top: Id) -> Bool {
  id == top or @row(id) is some(at) and @is_within(@rows[at].parent, top)
}

fn Model.append(edit self, parent: Id, name: Str, condition: Condition) {
  @last_id += 1
  @rows.push(Category { id: @last_id, parent, name, condition })
}

// Returns none if the change is refused.
fn Model.after(self, change: Change) -> Model? {
  var next = copy self
  match change {
    :add(parent, name, condition) => {
      if not @exists(parent) { return none }
      next.append(parent, name, condition)
    }
    :redefine(id, name, condition) => {
      edit row = next.rows[try @row(id)]
      row.name = name
      row.condition = condition
    }
    :move(id, place) => {
      if not @exists(place.parent) or @is_within(place.parent, id) { return none }
      moved = next.rows.remove(try @row(id))
      at = if place.before is none {
        next.rows.size
      } else {
        try next.rows.find_where(it => it.id == place.before and it.parent == place.parent)
      }

      next.rows.insert(at, Category { ..moved, parent: place.parent })
    }
    :remove(id) => {
      if @row(id) is none or @pins.any((_, shelf) => @is_within(shelf, id)) { return none }
      next.rows.retain(it => not @is_within(it.id, id))
    }
    :remove_all(ids) => {
      for id in ids { _ = next.rows.remove(try next.row(id)) }
      if next.rows.any(it => not next.exists(it.parent)) { return none }
      if @pins.any((_, shelf) => not next.exists(shelf)) { return none }
    }
    :split(id, tags) => {
      if not @exists(id) { return none }
      for tag in tags {
        next.append(id, tag.upper_ascii(), Condition { all_of: [:tag(tag)] })
      }
    }
    :pin(app_id, shelf) => {
      if not @exists(shelf) { return none }
      next.pins[app_id] = shelf
    }
    :unpin(app_id) => next.pins.retain((other, _) => other != app_id)
    :set_shelf_limit(limit) => next.limit = limit
  }

  next
}

type Edit =
  | add(CategorySketch)
  | redefine(CategorySketch)
  | move(id: u8, parent: u8, before: u8?)
  | remove(id: u8)
  | remove_all(first: u8, second: u8)
  | split(id: u8, first: Letter, second: Letter)
  | pin(app: Letter, shelf: u8)
  | unpin(app: Letter)
  | set_shelf_limit(ShelfLimit)

// The ids are below `id_count`, and may be those of categories that have gone.
fn Edit.change(self, id_count: Int) -> Change {
  match self {
    :add(it) => :add(Int(it.parent) % id_count, "Added", condition_from(it))
    :redefine(it) => :redefine(Int(it.parent) % id_count, "Edited", condition_from(it))
    :move(id, parent, before) => :move(Int(id) % id_count, Place {
      parent: Int(parent) % id_count,
      before: before.map(it => Int(it) % id_count),
    })
    :remove(id) => :remove(Int(id) % id_count)
    :remove_all(first, second) =>
      :remove_all(Set.of([Int(first) % id_count, Int(second) % id_count]))
    :split(id, first, second) => :split(Int(id) % id_count, [first.name, second.name])
    :pin(app, shelf) => :pin(app.name, Int(shelf) % id_count)
    :unpin(app) => :unpin(app.name)
    :set_shelf_limit(limit) => :set_shelf_limit(limit)
  }
}

test "any run of edits does what it does to a plain list, and can be saved" (edits: [Edit]) {
  var outline = copy shop
  var model = Model { rows: shop.tree.categories, last_id: 4 }
  for step in edits {
    change = step.change(model.last_id + 2)
    (next, expected) = (outline.after(change), model.after(change))
    expect (next is none) == (expected is none)
    outline = next else continue
    model = expected else continue
    expect outline.pins == model.pins and outline.shelf_limit == model.limit
    for parent in 0..=model.last_id {
      children = model.rows.filter(it => it.parent == parent)
      expect outline.tree.children(parent) == children
      for at, child in children {
        expect outline.tree.place_of(child.id) == Place { parent, before: children.get(at + 1)?.id }
      }
    }
  }

  expect json.try_decode<Outline>(json.encode(outline)) == outline
}
