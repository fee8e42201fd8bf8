import ../rules/findings { findings, intakes }
import ../rules/shelving { Shelving }
import ../rules/suggestions { suggest }
import ./sample_apps { sample_apps }

test "no two sample apps share an id, so a pin holds only one" {
  expect Set.of(sample_apps().map(app => app.id)).size == 3000
}

test "the sample shows each kind of problem, and each crowded shelf can be split to fit" {
  (outline, apps) = (sample_outline(), sample_apps())
  found = findings(outline, Shelving(outline, apps), intakes(outline, apps))
  expect found.map(it => "{outline.tree.get(it.shelf)?.name else "root"} {it.problem.name}") == [
    "Chess starved",
    "Podcasts starved",
    "Security starved",
    "Puzzles crowded",
    "Tools crowded",
    "root crowded",
    "Fax unmatched",
  ]

  for finding in found.filter(it => it.problem == :crowded) {
    expect suggest(outline, apps, finding.shelf)[0].largest() <= outline.shelf_limit
  }
}
