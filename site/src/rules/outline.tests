import ./shelving { Shelving }
import ./sketches { tagged, tree_of }

const chess = tagged("game board")
const shop = Outline(tree_of([(0, "game"), (0, "music"), (1, "board"), (2, "radio")]))

fn changed(outline: Outline, changes: [Change]) -> Outline {
  var latest = copy outline
  for change in changes {
    latest = latest.after(change) else panic("the change is refused")
  }

  latest
}

test "a pin holds an app in a category that wouldn't accept it, until it's unpinned" {
  pinned =
    changed(shop, [:pin(chess.id, 2), :add(2, "All", Condition {}), :move(2, Place { parent: 3 })])
  expect shop.home_of(chess) == 3 and pinned.home_of(chess) == 2
  expect changed(pinned, [:unpin(chess.id)]).home_of(chess) == 3
}

test "a branch can't be removed while an app is pinned anywhere in it" {
  pinned = changed(shop, [:pin(chess.id, 4)])
  expect pinned.pins_within(2) == [chess.id] and pinned.pins_within(1).is_empty()
  expect pinned.after(:remove(2)) is none and pinned.after(:remove(4)) is none
  expect pinned.after(:remove(1)) is not none
}

test "a change that names a missing category is refused" {
  expect shop.after(:pin(chess.id, 9)) is none
  expect shop.after(:add(9, "", Condition {})) is none
  expect shop.after(:redefine(root, "", Condition {})) is none
  expect shop.after(:remove(root)) is none
}

test "saved pins have to name a category that exists" {
  saved = json.encode(changed(shop, [:pin("x", 4)]))
  expect json.try_decode<Outline>(saved) == changed(shop, [:pin("x", 4)])
  expect json.try_decode<Outline>(saved.replace(`"x":4`, `"x":5`)) is none
}

test "a shelf holds its own apps, and a branch holds those under it too" {
  shelving = Shelving(shop, [chess, tagged("game"), tagged("news"), tagged("board game music")])
  expect shelving.homes == [3, 1, 0, 3]
  expect shelving.positions_on(3) == [0, 3]
  expect shelving.count(1) == 1 and shelving.count_within(shop.tree.branch(1)) == 3
}
