// What an update would do to the shelves' counts and to the findings.
import ./answers { Answers }
import ./categories { Id, root }
import ./findings { Finding, findings, intakes }
import ./outline { Outline }
import ./shelving { Shelving }

pub data Recount { key shelf: Id, before: Int, after: Int }

// `recounts` has only the shelves whose counts would change.
pub data Forecast { recounts: List<Recount>, appearing: List<Finding>, clearing: List<Finding> }

// `next` has the same categories as `now`, and may have other pins.
pub fn Forecast.new(now: Outline, current: Answers, next: Outline, opened: Answers) -> Forecast {
  (before, after) = (Shelving(now, current), Shelving(next, opened))
  found = findings(now, before, intakes(now, current))
  later = findings(next, after, intakes(next, opened))
  shelves = [root] + now.tree.categories.map(category => category.id)
  Forecast {
    recounts: shelves
      .filter(shelf => before.count(shelf) != after.count(shelf))
      .map(shelf => Recount { shelf, before: before.count(shelf), after: after.count(shelf) }),
    appearing: later.filter(finding => not found.has(finding)),
    clearing: found.filter(finding => not later.has(finding)),
  }
}
