import ../testing/sketches { AppSketch, CategorySketch, apps_from, tree_from }
import ./answers { Answers }
import ./outline { Outline }

type Width = Int where 200 <= it <= 2000

fn Bookcase.shelf_under(self, point: Point) -> Id? {
  @planks.first_where(it => it.left < point.x < it.left + it.width and point.y < it.base)?.shelf
}

test "each app has a dot of its own, over the shelf that it would be on" (
  before: [CategorySketch],
  added: [CategorySketch],
  sketches: [AppSketch],
  width: Width,
) {
  apps = apps_from(sketches)
  grown = tree_from(before + added)
  (now, next) =
    (Shelving(Outline(tree_from(before)), Answers(apps)), Shelving(Outline(grown), Answers(apps)))
  built = Bookcase(grown.reading_order(), now, next, F64(width))
  for position, spot in built.spots {
    expect built.app_at(spot) == position
    expect built.shelf_under(spot) == next.homes[position]
    expect 0.0 < spot.x < F64(width) and 0.0 < spot.y < built.height
  }

  movers = List.filled_by(apps.size, at => at).filter(at => now.homes[at] != next.homes[at])
  expect built.vacated.map(gap => built.shelf_under(gap) else -1).sorted()
    == movers.map(at => now.homes[at]).sorted()
}

test "a very full shelf widens as far as the page, and then grows taller" {
  apps = apps_from(List.filled(3000, AppSketch { a: true, b: false, c: false, d: false }))
  unsorted = Shelving(Outline(tree_from([])), Answers(apps))
  built = Bookcase([0], unsorted, unsorted, 600.0)
  expect built.planks[0].width == 600.0
  expect built.spots.all(spot => 0.0 < spot.y < built.planks[0].base)
}
