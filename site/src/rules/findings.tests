import ../testing/outlines { changed }
import ../testing/sketches {
  AppSketch, CategorySketch, apps_from, every_sketch, outline_from, slow_route, tagged, tree_from,
  tree_of,
}

const shop =
  Outline(tree_of([(0, "audio"), (0, "news"), (0, "podcast"), (3, "video"), (1, "radio")]))

fn problems(outline: Outline, apps: [App]) -> List<(Id, Problem)> {
  Survey(outline, Answers(apps)).findings.map(it => (it.shelf, it.problem))
}

test "a theft is put down to the sibling that takes the app" {
  apps = [
    tagged("podcast news"), tagged("podcast news audio"), tagged("audio podcast"),
    tagged("podcast"),
  ]
  thefts = [Theft { thief: 1, count: 2 }, Theft { thief: 2, count: 1 }]
  expect intakes(shop, Answers(apps))[3] == Intake { received: 1, thefts }
}

test "losing half isn't starving, and losing more is" {
  apps = [tagged("audio radio"), tagged("news"), tagged("podcast video"), tagged("podcast audio")]
  expect problems(shop, apps).is_empty()
  expect problems(shop, apps + [tagged("news podcast")]) == [(3, :starved)]
}

test "a pinned app isn't stolen" {
  apps = [tagged("audio radio"), tagged("news"), tagged("podcast audio")]
  expect problems(shop, apps) == [(3, :starved)]
  expect problems(changed(shop, [:pin("podcast audio", 1)]), apps) == [(3, :unmatched)]
  expect problems(changed(shop, [:pin("podcast audio", 4)]), apps).is_empty()
}

test "a category for leftovers is only starved if it gets none" {
  rest = changed(Outline(tree_of([(0, "news")])), [:add(root, "Other", Condition {})])
  expect problems(rest, [tagged("news"), tagged("news daily"), tagged("game")]).is_empty()
  expect problems(rest, [tagged("news")]) == [(2, :starved)]
}

test "a shelf is crowded once it's over the limit, and the fullest comes first" {
  small = changed(Outline(tree_of([(0, "news")])), [:set_shelf_limit(1)])
  expect problems(small, [tagged("news"), tagged("a")]).is_empty()
  apps = [tagged("news"), tagged("news a"), tagged("news b"), tagged("a"), tagged("b")]
  expect problems(small, apps) == [(1, :crowded), (root, :crowded)]
}

test "what a category wants is what it gets as the first of its siblings" (
  categories: [CategorySketch],
  sketches: [AppSketch],
) {
  (outline, apps) = (Outline(tree_from(categories)), apps_from(sketches + every_sketch))
  all_intakes = intakes(outline, Answers(apps))
  for category in outline.tree.categories {
    intake = all_intakes[category.id]
    branch = outline.tree.branch(category.id)
    expect intake.received == Shelving(outline, Answers(apps)).count_within(branch)

    eldest = outline.tree.children(category.parent)[0].id
    for rival in [eldest, intake.thefts.first()?.thief else eldest] {
      moved = if rival == category.id {
        outline
      } else {
        changed(outline, [move_above(category, rival)])
      }

      expect intake.wanted() == Shelving(moved, Answers(apps)).count_within(branch)
    }
  }
}

test "a theft is found however deep it is, and is only put down to the level where it happens" {
  deep = Outline(tree_of([(0, "a"), (1, "b"), (2, "c"), (3, "d"), (3, "e"), (2, "f"), (6, "e")]))
  apps = [tagged("a b c d e"), tagged("a b c e f"), tagged("a b c d e f"), tagged("b c d e")]
  found = intakes(deep, Answers(apps))
  expect found[5] == Intake { received: 1, thefts: [Theft { thief: 4, count: 2 }] }
  expect found[6] == Intake { received: 0, thefts: [Theft { thief: 3, count: 2 }] }
  expect found[7] == Intake {}
  expect victims_of(3, found) == [(6, 2)] and victims_of(5, found).is_empty()
  expect problems(deep, apps) == [(5, :starved), (6, :starved)]
}

test "with no apps, only the top categories are said to match nothing" {
  expect problems(shop, []) == [(1, :unmatched), (2, :unmatched), (3, :unmatched)]
}

// The findings as README.md words them, from each app's route.
fn slow_problems(outline: Outline, apps: [App]) -> List<(Id, Problem)> {
  tree = outline.tree
  free = apps.filter(app => not outline.pins.has(app.id))
  homes = apps.map(app => outline.pins.get(app.id) else slow_route(tree, app).last() else root)
  var starved = List<(Id, Problem)>(), unmatched = List<(Id, Problem)>(), hand_picked = List<Id>()
  for category in tree.categories {
    reaching = free.filter(app => slow_route(tree, app).has(category.parent))
    wanted = reaching.filter(app => category.condition.accepts(app))
    lost = wanted.count(app => not slow_route(tree, app).has(category.id))
    is_for_leftovers = category.condition == Condition {}
    if 2 * lost > wanted.size and (lost == wanted.size or not is_for_leftovers) {
      starved.push((category.id, :starved))
    }

    is_in_use = homes.any(home => tree.lineage(home).has(category.id))
    if wanted.is_empty() and is_in_use { hand_picked.push(category.id) }
    if wanted.is_empty()
        and not is_in_use
        and (category.parent == root
          or not reaching.is_empty()
          or hand_picked.has(category.parent)) {
      unmatched.push((category.id, :unmatched))
    }
  }

  var crowded = List<(Id, Problem)>()
  for size in reverse outline.shelf_limit + 1..=apps.size {
    for shelf in 0..tree.next_id {
      if homes.count(home => home == shelf) == size { crowded.push((shelf, :crowded)) }
    }
  }

  starved + crowded + unmatched
}

type SmallLimit = Int where 1 <= it <= 4

test "the findings are those of a slow search, in the same order" (
  categories: [CategorySketch],
  sketches: [AppSketch],
  pins: [(u8, u8)],
  limit: SmallLimit,
) {
  outline = changed(outline_from(categories, pins), [:set_shelf_limit(limit)])
  for apps in [apps_from(sketches), apps_from(sketches + every_sketch)] {
    expect problems(outline, apps) == slow_problems(outline, apps)
  }
}

test "every empty category has a finding, or is inside one that's starved or matches nothing" (
  categories: [CategorySketch],
  sketches: [AppSketch],
  pins: [(u8, u8)],
) {
  (outline, apps) = (outline_from(categories, pins), apps_from(sketches + every_sketch))
  blamed = problems(outline, apps).filter(it => it.1 != :crowded).map(it => it.0)
  in_use = apps.flat_map(app => outline.tree.lineage(outline.home_of(app)))
  for category in outline.tree.categories {
    expect in_use.has(category.id) or outline.tree.lineage(category.id).any(id => blamed.has(id))
  }
}
