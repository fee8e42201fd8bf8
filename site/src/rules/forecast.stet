// What an update would do to the shelves' counts and to the findings.
import ./answers { Answers }
import ./categories { Id, root }
import ./findings { Finding, FindingChanges, Survey }
import ./outline { Outline }
import ./shelving { count_on }

pub data Recount { key shelf: Id, before: Int, after: Int }

// `recounts` has only the shelves whose counts would change.
pub data Forecast { recounts: List<Recount>, appearing: List<Finding>, clearing: List<Finding> }

spec fn is_found(finding: Finding, outline: Outline, answers: Answers) -> Bool {
  Survey(outline, answers).findings.has(finding)
}

// `next` has the same categories as `now`, and may have other pins.
pub fn Forecast.new(now: Outline, current: Answers, next: Outline, opened: Answers) -> Forecast {
  claim every it in result.recounts {
    it.before == count_on(now, current.apps, it.shelf)
      and it.after == count_on(next, opened.apps, it.shelf)
      and it.before != it.after
  }

  claim every shelf: Id {
    if now.tree.has(shelf)
        and count_on(now, current.apps, shelf) != count_on(next, opened.apps, shelf) {
      result.recounts.any(it => it.shelf == shelf)
    }
  }

  claim every it: Finding {
    result.appearing.has(it) == (is_found(it, next, opened) and not is_found(it, now, current))
      and result.clearing.has(it) == (is_found(it, now, current) and not is_found(it, next, opened))
  }

  (found, later) = (Survey(now, current), Survey(next, opened))
  (before, after) = (found.shelving, later.shelving)
  shelves = [root] + now.tree.categories.map(category => category.id)
  changed = shelves.filter(shelf => before.count(shelf) != after.count(shelf))
  recounts =
    changed.map(shelf => Recount { shelf, before: before.count(shelf), after: after.count(shelf) })
  prove every shelf: Id { shelves.has(shelf) == now.tree.has(shelf) }
  prove every at, shelf in changed { recounts[at].shelf == shelf }
  FindingChanges { appearing, clearing } = FindingChanges.between(found.findings, later.findings)
  Forecast { recounts, appearing, clearing }
}
