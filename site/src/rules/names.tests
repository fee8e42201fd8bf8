import ./sketches { Letter, tree_of }

const shop = tree_of([(0, "game"), (0, "music"), (1, "puzzle"), (1, "card"), (3, "word")])

test "a shelf is named by the categories above it" {
  expect full_name(shop, 5) == "game › puzzle › word" and full_name(shop, root) == "Unsorted"
}

test "a branch is read to its end before the next begins" {
  expect reading_order(shop) == [0, 1, 3, 5, 4, 2]
}

test "a branch has one hue" {
  expect hue_of(shop, 5) == hue_of(shop, 1) and hue_of(shop, 2) != hue_of(shop, 1)
  expect hue_of(shop, root) is none
}

test "shelves in different places, and one that's missing, are never called the same" (
  rows: [(u8, Letter)],
) {
  tree = tree_of(List.filled_by(rows.size, at => (Int(rows[at].0) % (at + 1), rows[at].1.name)))
  var places = Map<Text, Text>()
  for shelf in 0..tree.next_id {
    place = full_name(tree, shelf)
    earlier = places.get(shelf_name(tree, shelf)) else place
    expect earlier == place
    places[shelf_name(tree, shelf)] = place
  }

  expect not places.has(shelf_name(tree, tree.next_id))
}
