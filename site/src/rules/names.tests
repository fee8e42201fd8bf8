import csv
import ../testing/sketches { Letter, tagged, tree_of }
import ./catalog_files { write_apps }
import ./outline { Outline }

const shop = tree_of([(0, "game"), (0, "music"), (1, "puzzle"), (1, "card"), (3, "word")])

test "a shelf is named by the categories above it" {
  expect full_name(shop, 5) == "game › puzzle › word" and full_name(shop, root) == "Unsorted"
}

test "in a preview, the root is renamed if a top category has its name before or after" {
  taken = tree_of([(0, "Unsorted")])
  expect label_in_preview(shop, root, shop) == Label { name: "Unsorted", tip: "Unsorted" }
  renamed = Label { name: "Unsorted (no category)", tip: "Unsorted (no category)" }
  expect label_in_preview(shop, root, taken) == renamed
  expect label_in_preview(taken, root, shop) == renamed
  expect label_in_preview(shop, 3, taken) == Label { name: "puzzle", tip: "game › puzzle" }
}

test "a branch has one hue" {
  expect hue_of(shop, 5) == hue_of(shop, 1) and hue_of(shop, 2) != hue_of(shop, 1)
  expect hue_of(shop, root) is none
}

test "shelves in different places, and one that's missing, are never called the same" (
  rows: [(u8, Letter)],
) {
  tree = tree_of(List.filled_by(rows.size, at => (Int(rows[at].0) % (at + 1), rows[at].1.name)))
  var places = Map<Text, Text>()
  for shelf in 0..tree.next_id {
    place = full_name(tree, shelf)
    earlier = places.get(shelf_name(tree, shelf)) else place
    expect earlier == place
    places[shelf_name(tree, shelf)] = place
  }

  expect not places.has(shelf_name(tree, tree.next_id))
}

// Names that the page gives by itself, or that can't be seen, and how a reader would see each.
table Name | written: Str             | seen: Str {
  plain    | "Bees"                   | "Bees"
  unsorted | "Unsorted"               | "Unsorted"
  padded   | " Unsorted "             | "Unsorted"
  lower    | "unsorted"               | "unsorted"
  renamed  | "Unsorted (no category)" | "Unsorted (no category)"
  all_apps | "All apps"               | "All apps"
  unnamed  | "Unnamed"                | "Unnamed"
  empty    | ""                       | "Unnamed"
  spaces   | " \u{a0}"                | "Unnamed"
  unseen   | "\u{200b}\u{ad}"         | "Unnamed"
}

test "whatever the categories are called, each shelf has a label, and each app is in the download" (
  drawn: [(u8, Name)],
) {
  rows = List.filled_by(drawn.size, at => (Int(drawn[at].0) % (at + 1), drawn[at].1))
  tree = tree_of(rows.map(((parent, name)) => (parent, name.written)))
  is_taken = rows.any(((parent, name)) => parent == root and name.seen == "Unsorted")
  root_label = if is_taken { "Unsorted (no category)" } else { "Unsorted" }
  expect short_name(tree, root) == root_label and shelf_name(tree, root) == root_label

  var paths: List<Text> = [root_label]
  for at, (parent, name) in rows {
    shelf = at + 1
    paths.push(if parent == root { "{name.seen}" } else { "{paths[parent]} › {name.seen}" })
    is_shared = name.seen == root_label or rows.count(it => it.1.seen == name.seen) > 1
    expect short_name(tree, shelf) == name.seen and branch_name(tree, shelf) == name.seen
    expect shelf_name(tree, shelf) == if is_shared { paths[shelf] } else { "{name.seen}" }
  }

  apps = List.filled_by(paths.size, shelf => tagged("{shelf}"))
  var outline = Outline(tree)
  for shelf, app in apps {
    outline = outline.after(:pin(app.id, shelf)) else panic("it exists")
  }

  expect csv.rows(write_apps(outline, apps), ',')[1..].map(row => row[4]) == paths
}
