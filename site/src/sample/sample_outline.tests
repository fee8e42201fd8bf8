import ../rules/answers { Answers }
import ../rules/findings { Problem, Survey }
import ../rules/suggestions { suggest }
import ./sample_apps { sample_apps }

test "no two sample apps share an id, so a pin holds only one" {
  expect Set.of(sample_apps().map(app => app.id)).size == 3000
}

test "the sample shows each kind of problem, and each crowded shelf can be split to fit" {
  (outline, apps) = (sample_outline(), sample_apps())
  found = Survey(outline, Answers(apps)).findings
  expect found.map(it => "{outline.tree.get(it.shelf)?.name else "root"} {it.problem.name}") == [
    "Chess starved",
    "Podcasts starved",
    "Security starved",
    "Puzzles crowded",
    "Tools crowded",
    "root crowded",
    "Fax unmatched",
  ]

  for finding in found.filter(it => it.problem == :crowded) {
    expect suggest(outline, apps, finding.shelf)[0].largest() <= outline.shelf_limit
  }
}

fn shelves_with(problem: Problem, outline: Outline) -> List<Id> {
  apps = sample_apps()
  found = Survey(outline, Answers(apps)).findings
  found.filter(it => it.problem == problem).map(it => it.shelf)
}

test "at a limit of 50, no offer for a crowded shelf of the sample starves a category" {
  set_time_limit(120s)
  outline = sample_outline().after(:set_shelf_limit(50)) else panic("any limit is allowed")
  starved = shelves_with(:starved, outline)
  for shelf in shelves_with(:crowded, outline) {
    for split in suggest(outline, sample_apps(), shelf) {
      accepted = outline.after(split.change()) else panic("the shelf exists")
      expect shelves_with(:starved, accepted) == starved
    }
  }
}

test "the sample's first offers are nearly even" {
  (outline, apps) = (sample_outline(), sample_apps())
  for (name, least) in [("Unsorted", 90), ("Puzzles", 89), ("Tools", 91)] {
    shelf = outline.tree.categories.first_where(it => it.name == name)?.id else root
    expect suggest(outline, apps, shelf)[0].evenness() >= least
  }
}
