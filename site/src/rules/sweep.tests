import ../testing/catalogs/for_sweeps {
  dogwood_alone, dogwood_in_office, podcasts_above_music, sweep_apps, sweep_outline,
}
import ../testing/sketches {
  AppSketch, CategorySketch, apps_from, every_sketch, outline_from, slow_route, tagged, tree_of,
}
import ./apps { App }
import ./catalog_files { read_apps }
import ./categories { Category, root }
import ./conditions { Condition }

fn sweep(changes: List<Change> = [], file: Str = sweep_apps) -> Sweep {
  Sweep(sweep_outline(changes), Answers(read_apps(file)))
}

fn spared(rows: [(Id, Reason)]) -> List<Spared> {
  rows.map(((id, reason)) => Spared { id, reason })
}

test "the empty categories go, apart from one that's starved and those under it" {
  expect sweep() == Sweep { going: [3, 8, 9], staying: spared([(6, :starved), (7, :under(6))]) }
  expect sweep(changes: [podcasts_above_music])
    == Sweep { going: [3, 8, 9], staying: spared([(4, :starved), (5, :under(4))]) }
  expect sweep(file: dogwood_in_office).going == [3, 9]
}

test "Unsorted never goes, even if it's empty too" {
  everything = Sweep { going: [1, 2, 3, 4, 5, 6, 7, 8, 9], staying: [] }
  expect sweep(file: dogwood_alone) == everything
  expect Sweep(sweep_outline(), Answers([])) == everything
  expect Sweep(Outline(Tree()), Answers([])) == Sweep { going: [], staying: [] }
}

test "the lists are in the order that the outline is read, and not that of adding" {
  late = Condition.tagged("late")
  found = sweep(changes: [:add(7, "Late", late), :add(1, "Late", late), :add(7, "Later", late)])
  expect found.going == [3, 11, 8, 9] and found.staying.map(it => it.id) == [6, 7, 10, 12]
}

test "a pinned app fills its branch, and a gone app's pin keeps its shelf and those above" {
  expect sweep(changes: [:pin("d", 9)]) == Sweep { ..sweep(), going: [3] }
  expect sweep(changes: [:pin("gone", 8)]).going == [3, 9]
  expect sweep(changes: [:pin("gone", 9), :pin("lost", 7)]) == Sweep {
    going: [3],
    staying: spared([(6, :starved), (7, :under(6)), (8, :pinned), (9, :pinned)]),
  }
}

test "a starved category that holds some apps keeps its children too, and the nearest is named" {
  outline = Outline(tree_of([(0, "a"), (0, "b"), (2, "c"), (2, "d"), (4, "e"), (2, "f")]))
  apps = [tagged("a b"), tagged("b a"), tagged("b c d")]
  expect Sweep(outline, Answers(apps))
    == Sweep { going: [], staying: spared([(4, :starved), (5, :under(4)), (6, :under(2))]) }
}

fn slow_home(outline: Outline, app: App) -> Id {
  outline.pins.get(app.id) else slow_route(outline.tree, app).last() else root
}

fn is_slowly_starved(category: Category, outline: Outline, apps: [App]) -> Bool {
  routes = apps
    .filter(app => not outline.pins.has(app.id) and category.condition.accepts(app))
    .map(app => slow_route(outline.tree, app))
  wanted = routes.count(route => route.has(category.parent))
  lost = wanted - routes.count(route => route.has(category.id))
  2 * lost > wanted and (lost == wanted or category.condition != Condition {})
}

// The sweep as the ticket words it, from the top down. `starved` is the nearest such one above.
fn slow_sweep(outline: Outline, apps: [App], parent: Id = root, starved: Id? = none) -> Sweep {
  var found = Sweep { going: [], staying: [] }
  for child in outline.tree.children(parent) {
    id = child.id
    nearest = if is_slowly_starved(child, outline, apps) { some(id) } else { starved }
    if not apps.any(app => outline.tree.lineage(slow_home(outline, app)).has(id)) {
      if nearest is some(top) {
        found.staying.push(Spared { id, reason: if top == id { :starved } else { :under(top) } })
      } else if outline.pins.any((_, shelf) => outline.tree.lineage(shelf).has(id)) {
        found.staying.push(Spared { id, reason: :pinned })
      } else {
        found.going.push(id)
      }
    }

    below = slow_sweep(outline, apps, parent: id, starved: nearest)
    found.going += below.going
    found.staying += below.staying
  }

  found
}

test "a sweep is that of a slow search, moves no app, and leaves nothing for a second" (
  categories: [CategorySketch],
  sketches: [AppSketch],
  pins: [(u8, u8)],
) {
  outline = outline_from(categories, pins)
  for apps in [apps_from(sketches), apps_from(sketches + every_sketch)] {
    found = Sweep(outline, Answers(apps))
    expect found == slow_sweep(outline, apps)
    next = outline.after(found.change()) else panic("a sweep is never refused")
    expect next.tree.categories == outline.tree.categories.filter(it => not found.going.has(it.id))
    expect apps.all(app => slow_home(next, app) == slow_home(outline, app))
    expect Sweep(next, Answers(apps)) == Sweep { ..found, going: [] }
  }
}
