// Which apps each condition accepts, worked out ahead. A move changes no condition, so its preview
// needn't look at any app's words, and takes no longer if there are many.
import ./apps { App }
import ./categories { Id }
import ./conditions { Condition }
import ./tree { Tree }

// Each list in `known` has an answer for each app, in the catalog's order.
pub type Answers { pub readonly apps: List<App>, known: Map<Condition, List<Bool>> }
  claim every condition, accepted in @known { is_answer(accepted, condition, @apps) }

spec fn is_answer(accepted: [Bool], condition: Condition, apps: [App]) -> Bool {
  accepted.size == apps.size
    and every position, app in apps { accepted[position] == condition.accepts(app) }
}

pub fn Answers.new(apps: [App], conditions: [Condition] = []) -> Answers {
  claim identical(result.apps, apps)

  // It's several times quicker to finish with one app's words before going on to the next.
  by_app = apps.map(app => conditions.map(condition => condition.accepts(app)))
  var known = Map<Condition, List<Bool>>()
  for at, condition in conditions { known[condition] = by_app.map(row => row[at]) }
  Answers { apps, known }
}

// Any condition can be asked about, though it's slower if it wasn't given to `new`.
pub fn Answers.to(self, condition: Condition) -> List<Bool> {
  claim is_answer(result, condition, @apps)

  @known.get(condition) else @apps.map(app => condition.accepts(app))
}

// Each app's descent, whether or not it's pinned.
pub fn Answers.routes(self, tree: Tree) -> List<List<Id>> {
  claim result.size == @apps.size
  claim every position, app in @apps { tree.is_route(result[position], app) }

  accepted = tree.categories.map(category => @to(category.condition))
  List.filled_by(
    @apps.size,
    position => tree.route_by(@apps[position], at => accepted[at][position]),
  )
}
