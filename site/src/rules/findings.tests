import ./conditions { Condition }
import ./sketches { AppSketch, CategorySketch, apps_from, tagged, tree_from, tree_of }

const shop =
  Outline(tree_of([(0, "audio"), (0, "news"), (0, "podcast"), (3, "video"), (1, "radio")]))

fn changed(outline: Outline, change: Change) -> Outline {
  outline.after(change) else panic("the change is refused")
}

fn problems(outline: Outline, apps: [App]) -> List<(Id, Problem)> {
  findings(outline, Shelving(outline, apps), intakes(outline, apps))
    .map(it => (it.shelf, it.problem))
}

test "a theft is put down to the sibling that takes the app" {
  apps = [
    tagged("podcast news"), tagged("podcast news audio"), tagged("audio podcast"),
    tagged("podcast"),
  ]
  thefts = [Theft { thief: 1, count: 2 }, Theft { thief: 2, count: 1 }]
  expect intakes(shop, apps)[3] == Intake { received: 1, thefts }
}

test "losing half isn't starving, and losing more is" {
  apps = [tagged("audio radio"), tagged("news"), tagged("podcast video"), tagged("podcast audio")]
  expect problems(shop, apps).is_empty()
  expect problems(shop, apps + [tagged("news podcast")]) == [(3, :starved)]
}

test "a pinned app isn't stolen" {
  apps = [tagged("audio radio"), tagged("news"), tagged("podcast audio")]
  expect problems(shop, apps) == [(3, :starved)]
  expect problems(changed(shop, :pin("podcast audio", 1)), apps) == [(3, :unmatched)]
  expect problems(changed(shop, :pin("podcast audio", 4)), apps).is_empty()
}

test "a category for leftovers is only starved if it gets none" {
  rest = changed(Outline(tree_of([(0, "news")])), :add(root, "Other", Condition {}))
  expect problems(rest, [tagged("news"), tagged("news daily"), tagged("game")]).is_empty()
  expect problems(rest, [tagged("news")]) == [(2, :starved)]
}

test "a shelf is crowded once it's over the limit, and the fullest comes first" {
  small = changed(Outline(tree_of([(0, "news")])), :set_shelf_limit(1))
  expect problems(small, [tagged("news"), tagged("a")]).is_empty()
  apps = [tagged("news"), tagged("news a"), tagged("news b"), tagged("a"), tagged("b")]
  expect problems(small, apps) == [(1, :crowded), (root, :crowded)]
}

test "what a category wants is what it gets as the first of its siblings" (
  categories: [CategorySketch],
  sketches: [AppSketch],
) {
  (outline, apps) = (Outline(tree_from(categories)), apps_from(sketches))
  all_intakes = intakes(outline, apps)
  for category in outline.tree.categories {
    intake = all_intakes[category.id]
    branch = outline.tree.branch(category.id)
    expect intake.received == Shelving(outline, apps).count_within(branch)

    first = intake.thefts.first() else continue
    after = Shelving(changed(outline, move_above(category, first.thief)), apps)
    expect intake.wanted() == after.count_within(branch)
  }
}
