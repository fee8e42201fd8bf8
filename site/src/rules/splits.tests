import ../testing/sketches {
  AppSketch, CategorySketch, Letter, apps_from, outline_from, tagged, tree_of,
}
import ./answers { Answers }
import ./shelving { Shelving }

test "an app with two of the tags counts for the first, and a pinned app stays" {
  apps = [
    tagged("game card"), tagged("game dice card"), tagged("game dice"), tagged("game"),
    tagged("card"),
  ]
  games = Outline(tree_of([(0, "game")]))
  split = Split(games, apps, 1, ["dice", "card"])
  expect split.counts == [2, 1] and split.staying == 1 and split.evenness() == 50

  pinned = games.after(:pin("game dice", 1)) else panic("category 1 exists")
  expect Split(pinned, apps, 1, ["dice", "card"]).sizes() == [1, 1, 2]
}

test "the promised counts are those that the new categories get" (
  categories: [CategorySketch],
  sketches: [AppSketch],
  pins: [(u8, u8)],
  picked: u8,
  letters: [Letter],
) {
  apps = apps_from(sketches)
  before = outline_from(categories, pins)
  shelf = Int(picked) % before.tree.next_id
  split = Split(before, apps, shelf, letters.map(letter => "{letter.name}"))
  after = before.after(split.change()) else panic("the shelf exists")
  added = after.tree.children(shelf).filter(child => not before.tree.has(child.id))
  shelving = Shelving(after, Answers(apps))
  expect added.map(child => shelving.count(child.id)) == split.counts
  expect shelving.count(shelf) == split.staying
}
