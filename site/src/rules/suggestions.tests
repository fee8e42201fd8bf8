import ../testing/outlines { changed, outline_of }
import ../testing/sketches { AppSketch, CategorySketch, Letter, apps_from, outline_from }
import ./answers { Answers }
import ./categories { root }
import ./findings { Finding, Survey }
import ./outline { Change }

// Each row is a number of apps, and the tags that they all have.
fn catalog_of(rows: [(Int, Str)]) -> List<App> {
  var apps = List<App>()
  for (count, tags) in rows {
    for _ in 0..count {
      apps.push(App("{apps.size}", "", "", tags.words().map(tag => "{tag}")))
    }
  }

  apps
}

fn with_limit(limit: Int) -> Outline { outline_of([:set_shelf_limit(limit)]) }

const games =
  catalog_of([(4, "game card solo"), (2, "game dice solo"), (2, "game dice"), (4, "game")])

test "the first suggestion is an even one that fits the limit" {
  halves = suggest(with_limit(6), games, root)[0]
  expect halves.tags == ["solo"] and halves.sizes() == [6, 6]
  thirds = suggest(with_limit(5), games, root)[0]
  expect thirds.tags == ["card", "dice"] and thirds.sizes() == [4, 4, 4]
}

// Groups of two apps. Each group has a tag of its own.
fn pairs(group_count: Int) -> List<App> {
  List.filled_by(2 * group_count, at => App("{at}", "", "", ["t{at / 2}"]))
}

test "a split adds as many as 12 subcategories if it takes that to fit, and never more" {
  for group_count in 2..=13 {
    expect suggest(with_limit(2), pairs(group_count), root)[0].sizes()
      == List.filled(group_count, 2)
  }

  expect suggest(with_limit(2), pairs(14), root).map(split => split.tags.size) == [12, 11, 10]
}

test "a split that fits comes before a more even one that doesn't" {
  apps = catalog_of([(3, "half one"), (3, "half two"), (4, "three"), (2, "")])
  expect suggest(with_limit(6), apps, root)[0].sizes() == [6, 6]
  found = suggest(with_limit(4), apps, root)
  expect found.map(split => (split.largest(), split.evenness())) == [(4, 50), (6, 100), (5, 60)]
}

test "the search gets past a tag that's the right size, but spoils the others" {
  apps = catalog_of([(2, "ads card"), (2, "card"), (2, "ads dice"), (2, "dice"), (4, "")])
  thirds = suggest(with_limit(4), apps, root)[0]
  expect thirds.tags == ["card", "dice"] and thirds.sizes() == [4, 4, 4]
}

test "a split is left out if it isn't half as even as the first" {
  expect suggest(with_limit(9), catalog_of([(4, "a"), (2, "b"), (2, "")]), root).size == 2
  expect suggest(with_limit(9), catalog_of([(5, "a"), (3, "b"), (2, "")]), root).size == 1
}

test "a tag that would only set the pinned apps apart isn't suggested" {
  pinned = with_limit(1).after(:pin("0", root)) else panic("the root exists")
  expect suggest(pinned, catalog_of([(3, "game")]), root).is_empty()
  expect suggest(pinned, catalog_of([(1, "game rare"), (2, "game")]), root).is_empty()
}

test "a tag isn't put after one that would take most of its apps" {
  found = suggest(with_limit(5), catalog_of([(4, "game puzzle"), (3, "game"), (3, "")]), root)
  expect found.all(split => split.tags != ["puzzle", "game"])
  expect found[0].tags == ["puzzle"] and found[0].sizes() == [4, 6]
}

test "a skipped tag is never suggested" {
  found = suggest(with_limit(6), games, root, skipped: ["solo", "card"])
  expect found.map(split => split.tags) == [["dice"]]
}

test "nothing is suggested if no tag tells the apps apart" {
  expect suggest(with_limit(1), catalog_of([(9, "game free")]), root).is_empty()
  expect suggest(with_limit(1), [], root).is_empty()
}

test "a suggestion counts the whole catalog, and leaves no shelf empty" (
  sketches: [AppSketch],
  pinned: [u8],
) {
  apps = apps_from(sketches)
  pins = pinned.map(app => Change.pin("{app}", root))
  outline = changed(outline_of([:set_shelf_limit(3), :split(root, ["a"])]), pins)
  for split in suggest(outline, apps, root) {
    expect split == Split(outline, apps, root, split.tags)
    expect split.sizes().all(size => size > 0)
  }
}

test "no single tag halves a shelf better than the one that's found" (sketches: [AppSketch]) {
  apps = apps_from(sketches)
  demand = demand_at(with_limit(1), apps, root)
  tags = most_even_tags(apps.map(app => app.tags), demand, apps.size, 1) else return
  evenness = Split(with_limit(1), apps, root, tags).evenness()
  for other in ["a", "b", "c", "d"] {
    expect Split(with_limit(1), apps, root, [other]).evenness() <= evenness
  }
}

// There are more tags here than the search keeps at a step, so it has to keep the right ones.
test "the tag that halves a shelf is found among many that don't" (sizes: [u8; 10]) {
  var apps = List<App>()
  for at in 0..20 {
    var tags: List<Text> = if at % 2 == 0 { ["half"] } else { [] }
    for number, size in sizes {
      if at < Int(size) % 20 { tags.push("t{number}") }
    }

    apps.push(App("{at}", "", "", tags))
  }

  expect suggest(with_limit(10), apps, root)[0].sizes() == [10, 10]
}

fn starved_in(outline: Outline, apps: [App]) -> List<Finding> {
  Survey(outline, Answers(apps)).findings.filter(it => it.problem == :starved)
}

fn is_harmless(outline: Outline, apps: [App], shelf: Id, tags: [Text]) -> Bool {
  accepted = outline.after(:split(shelf, tags)) else panic("the shelf exists")
  starved_in(accepted, apps) == starved_in(outline, apps)
}

test "no offer starves a category, and there's one just when a tag divides a shelf harmlessly" (
  categories: [CategorySketch],
  sketches: [AppSketch],
  pins: [(u8, u8)],
  left_out: Letter?,
) {
  (outline, apps) = (outline_from(categories, pins), apps_from(sketches))
  tags = Letter.all.map(letter => "{letter.name}")
  skipped = tags.filter(tag => tag == left_out?.name)
  for shelf in 0..min(outline.tree.next_id, 4) {
    offers = suggest(outline, apps, shelf, skipped: skipped)
    expect offers.all(split => is_harmless(outline, apps, shelf, split.tags))

    here = apps.filter(app => outline.home_of(app) == shelf)
    dividing = tags.filter(
      tag => not skipped.has(tag)
        and here.any(app => app.tags.has(tag) and not outline.is_pinned(app))
        and here.any(app => not app.tags.has(tag))
    )
    expect is_divisible(outline, apps, shelf, skipped: skipped) == not dividing.is_empty()
    expect offers.is_empty() == not dividing.any(tag => is_harmless(outline, apps, shelf, [tag]))
  }
}
