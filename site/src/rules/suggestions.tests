import ./categories { root }
import ./sketches { AppSketch, apps_from }
import ./tree { Tree }

// Each row is a number of apps, and the tags that they all have.
fn catalog_of(rows: [(Int, Str)]) -> List<App> {
  var apps = List<App>()
  for (count, tags) in rows {
    for _ in 0..count {
      apps.push(App("{apps.size}", "", "", tags.words().map(tag => "{tag}")))
    }
  }

  apps
}

fn with_limit(limit: Int) -> Outline {
  Outline(Tree()).after(:set_shelf_limit(limit)) else panic("any limit is allowed")
}

const games =
  catalog_of([(4, "game card solo"), (2, "game dice solo"), (2, "game dice"), (4, "game")])

test "the first suggestion is an even one that fits the limit" {
  halves = suggest(with_limit(6), games, root)[0]
  expect halves.tags == ["solo"] and halves.sizes() == [6, 6]
  thirds = suggest(with_limit(5), games, root)[0]
  expect thirds.tags == ["card", "dice"] and thirds.sizes() == [4, 4, 4]
}

test "a skipped tag is never suggested" {
  found = suggest(with_limit(6), games, root, skipped: ["solo", "card"])
  expect found.map(split => split.tags) == [["dice"]]
}

test "nothing is suggested if no tag tells the apps apart" {
  expect suggest(with_limit(1), catalog_of([(9, "game free")]), root).is_empty()
  expect suggest(with_limit(1), [], root).is_empty()
}

test "a suggestion counts the whole catalog, and leaves no shelf empty" (
  sketches: [AppSketch],
  pinned: [u8],
) {
  apps = apps_from(sketches)
  var outline = with_limit(3)
  outline = outline.after(:split(root, ["a"])) else panic("the root can be split")
  for app in pinned {
    outline = outline.after(:pin("{app}", root)) else panic("the root exists")
  }

  for split in suggest(outline, apps, root) {
    expect split == Split(outline, apps, root, split.tags)
    expect split.sizes().all(size => size > 0)
  }
}

test "no single tag halves a shelf better than the one that's found" (sketches: [AppSketch]) {
  apps = apps_from(sketches)
  tags = most_even_tags(apps.map(app => app.tags), apps.size, 1) else return
  evenness = Split(with_limit(1), apps, root, tags).evenness()
  for other in ["a", "b", "c", "d"] {
    expect Split(with_limit(1), apps, root, [other]).evenness() <= evenness
  }
}
