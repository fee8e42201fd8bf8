import ./sketches { AppSketch, CategorySketch, apps_from, slow_route, tagged, tree_from, tree_of }

const shop = tree_of([(0, "game"), (0, "music"), (1, "puzzle"), (1, "card"), (3, "word")])

test "an app takes the first matching child at each level" {
  expect shop.route(tagged("music game card puzzle word")) == [0, 1, 3, 5]
  expect shop.route(tagged("music puzzle word")) == [0, 2]
}

test "an app stays with the parent when no child accepts it" {
  expect shop.destination(tagged("game word")) == 1
  expect shop.destination(tagged("puzzle")) == root
  expect Tree().destination(tagged("game")) == root
}

test "one pass gives the same route as descending a level at a time" (
  categories: [CategorySketch],
  sketches: [AppSketch],
) {
  built = tree_from(categories)
  for app in apps_from(sketches) { expect built.route(app) == slow_route(built, app) }
}

test "a tree with a cycle, an orphan or a repeated id can't be read" {
  saved = json.encode(tree_of([(0, "game"), (1, "card")]))
  expect json.try_decode<Tree>(saved) == tree_of([(0, "game"), (1, "card")])
  expect json.try_decode<Tree>(saved.replace(`"parent":0`, `"parent":2`)) is none
  expect json.try_decode<Tree>(saved.replace(`"parent":1`, `"parent":7`)) is none
  expect json.try_decode<Tree>(saved.replace(`"id":2`, `"id":1`)) is none
}
