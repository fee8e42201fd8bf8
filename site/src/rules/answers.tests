import ../testing/sketches { AppSketch, CategorySketch, apps_from, slow_route, tree_from }

test "the routes are the same whichever conditions were answered ahead" (
  categories: [CategorySketch],
  others: [CategorySketch],
  sketches: [AppSketch],
  kept: u8,
) {
  (tree, apps) = (tree_from(categories), apps_from(sketches))
  ahead = tree_from(others).categories + tree.categories[..Int(kept) % (categories.size + 1)]
  answers = Answers(apps, conditions: ahead.map(it => it.condition))
  expect answers.routes(tree) == apps.map(app => slow_route(tree, app))
}
