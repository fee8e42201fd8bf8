// Why an app ends up where it does.
import ./apps { App }
import ./categories { Id }
import ./conditions { Condition, Term }
import ./tree { Tree }

// What a category's condition makes of the app, with the reason in words.
pub data Verdict { key id: Id, reason: Text }

// One level of a descent. `refusals` are the children that were tried in vain, and `too_late` are
// those after the taker that would have accepted the app too. At the last level nothing takes it.
pub data Level { key parent: Id, refusals: List<Verdict>, taker: Verdict?, too_late: List<Verdict> }

pub fn explain(tree: Tree, app: App) -> List<Level> {
  route = tree.route(app)
  List.filled_by(route.size, step => level(tree, app, route[step], route.get(step + 1)))
}

fn level(tree: Tree, app: App, parent: Id, next: Id?) -> Level {
  var found = Level { parent, refusals: [], taker: none, too_late: [] }
  for child in tree.children(parent) {
    verdict = Verdict { id: child.id, reason: reason(child.condition, app) }
    if child.id == next {
      found.taker = verdict
    } else if found.taker is none {
      found.refusals.push(verdict)
    } else if child.condition.accepts(app) {
      found.too_late.push(verdict)
    }
  }

  found
}

// Such as "has #game and no #ads" if the condition accepts the app, or "lacks #game" if it doesn't.
fn reason(condition: Condition, app: App) -> Text {
  if condition.is_empty() { return "needs nothing to get in" }
  chosen = condition.any_of.filter(term => term.is_in(app))
  if condition.accepts(app) {
    barred = condition.none_of.map(term => "no {term.label()}")
    return "has {(labels(condition.all_of + chosen) + barred).join(" and ")}"
  }

  missing = condition.all_of.filter(term => not term.is_in(app))
  if not missing.is_empty() { return "lacks {labels(missing).join(" and ")}" }
  present = condition.none_of.filter(term => term.is_in(app))
  if not present.is_empty() { return "is ruled out by {labels(present).join(" and ")}" }
  "has no {labels(condition.any_of).join(" or ")}"
}

fn labels(terms: [Term]) -> List<Text> { terms.map(term => term.label()) }
