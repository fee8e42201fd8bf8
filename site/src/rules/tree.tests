import ../testing/sketches {
  AppSketch, CategorySketch, apps_from, slow_route, tagged, tree_from, tree_of,
}

const shop = tree_of([(0, "game"), (0, "music"), (1, "puzzle"), (1, "card"), (3, "word")])

test "an app takes the first matching child at each level" {
  expect shop.route(tagged("music game card puzzle word")) == [0, 1, 3, 5]
  expect shop.route(tagged("music puzzle word")) == [0, 2]
}

test "an app stays with the parent when no child accepts it" {
  expect shop.destination(tagged("game word")) == 1
  expect shop.destination(tagged("puzzle")) == root
  expect Tree().destination(tagged("game")) == root
}

test "one pass gives the same route as descending a level at a time" (
  categories: [CategorySketch],
  sketches: [AppSketch],
) {
  built = tree_from(categories)
  for app in apps_from(sketches) { expect built.route(app) == slow_route(built, app) }
}

test "a tree with a cycle, an orphan or a repeated id can't be read" {
  saved = json.encode(tree_of([(0, "game"), (1, "card")]))
  expect json.try_decode<Tree>(saved) == tree_of([(0, "game"), (1, "card")])
  expect json.try_decode<Tree>(saved.replace(`"parent":0`, `"parent":2`)) is none
  expect json.try_decode<Tree>(saved.replace(`"parent":1`, `"parent":7`)) is none
  expect json.try_decode<Tree>(saved.replace(`"id":2`, `"id":1`)) is none
}

test "a branch is read to its end before the next begins" {
  expect shop.reading_order() == [0, 1, 3, 5, 4, 2]
}

fn child_ids(within: Tree, parent: Id) -> List<Id> {
  within.children(parent).map(child => child.id)
}

test "removing a category removes what's under it" {
  var changed = copy shop
  changed.remove(3)
  expect changed.categories.map(category => category.name) == ["game", "music", "card"]
}

test "a category can't move into its own branch, or beside another parent's child" {
  expect shop.can_move(1, Place { parent: 2 })
  expect not shop.can_move(1, Place { parent: 1 })
  expect not shop.can_move(1, Place { parent: 5 })
  expect not shop.can_move(2, Place { parent: root, before: 3 })
  expect not shop.can_move(2, Place { parent: root, before: 2 })
  expect not shop.can_move(root, Place { parent: 2 })
}

test "a move lands at its place, and leaves all other siblings in order" (
  categories: [CategorySketch],
  moves: [(u8, u8, u8)],
) {
  var built = tree_from(categories)
  for (picked, into, gap) in moves {
    (id, parent) = (Int(picked) % built.next_id, Int(into) % built.next_id)
    var siblings = child_ids(built, parent).filter(other => other != id)
    at = Int(gap) % (siblings.size + 1)
    place = Place { parent, before: siblings.get(at) }
    if not built.can_move(id, place) { continue }

    before = copy built
    built.move(id, place)
    siblings.insert(at, id)
    for other in 0..built.next_id {
      unmoved = child_ids(before, other).filter(child => child != id)
      expect child_ids(built, other) == if other == parent { siblings } else { unmoved }
    }
  }
}
