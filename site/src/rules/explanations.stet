// Why an app ends up where it does.
import ./apps { App }
import ./categories { Id, is_in_order }
import ./conditions { Condition, Term }
import ./proofs/list_facts { first_of_filter }
import ./tree { Tree, first_match }

// What a category's condition makes of the app, with the reason in words.
pub data Verdict { key id: Id, reason: Text }

// One level of a descent. `refusals` are the children that were tried in vain, and `too_late` are
// those after the taker that would have accepted the app too. At the last level nothing takes it.
pub data Level { key parent: Id, refusals: List<Verdict>, taker: Verdict?, too_late: List<Verdict> }

// The children are divided at the first one that accepts the app, and none is left out unless it
// comes after that one and wouldn't accept the app either.
pub spec fn is_true_of(told: Level, tree: Tree, app: App) -> Bool {
  children = tree.categories.filter(it => it.parent == told.parent)
  first = children.find_where(it => it.condition.accepts(app)) else children.size
  later = children[min(first + 1, children.size)..]
  told.refusals.map(it => it.id) == children[..first].map(it => it.id)
    and told.taker?.id == children.get(first)?.id
    and told.too_late.map(it => it.id)
      == later.filter(it => it.condition.accepts(app)).map(it => it.id)
}

pub fn explain(tree: Tree, app: App) -> List<Level> {
  // There's a level for each place on the app's route, and each taker is the next place.
  claim result.map(it => it.parent) == tree.route(app)
  claim every step, told in result { told.taker?.id == result.get(step + 1)?.parent }
  claim every told in result { is_true_of(told, tree, app) }

  route = tree.route(app)
  var levels = List<Level>()
  for step, parent in route {
    invariant every done, told in levels {
      told.parent == route[done]
        and told.taker?.id == route.get(done + 1)
        and is_true_of(told, tree, app)
    }

    levels.push(level(tree, app, parent, route.get(step + 1)))
  }

  levels
}

fn level(tree: Tree, app: App, parent: Id, next: Id?) -> Level {
  proved require next == first_match(tree.categories, parent, app)
  claim result.parent == parent and result.taker?.id == next and is_true_of(result, tree, app)

  children = tree.children(parent)
  spec first = children.find_where(it => it.condition.accepts(app)) else children.size
  proof first_of_filter(
    tree.categories,
    it => it.parent == parent,
    it => it.condition.accepts(app),
    it => it.parent == parent and it.condition.accepts(app),
  )
  prove children.get(first)?.id == next
  prove is_in_order(children)
  var found = Level { parent, refusals: [], taker: none, too_late: [] }
  for at, child in children {
    invariant found.parent == parent
    invariant found.refusals.map(it => it.id) == children[..min(at, first)].map(it => it.id)
    invariant found.taker?.id == if at > first { next } else { none }
    invariant found.too_late.map(it => it.id)
      == children[min(first + 1, at)..at].filter(it => it.condition.accepts(app)).map(it => it.id)

    prove (child.id == next) == (at == first)
    verdict = Verdict { id: child.id, reason: reason(child.condition, app) }
    if child.id == next {
      found.taker = verdict
    } else if found.taker is none {
      found.refusals.push(verdict)
    } else if child.condition.accepts(app) {
      found.too_late.push(verdict)
    }
  }

  found
}

// Such as "has #game and no #ads" if the condition accepts the app, or "lacks #game" if it doesn't.
fn reason(condition: Condition, app: App) -> Text {
  if condition.is_empty() { return "needs nothing to get in" }
  chosen = condition.any_of.filter(term => term.is_in(app))
  if condition.accepts(app) {
    barred = condition.none_of.map(term => "no {term.label()}")
    return "has {(labels(condition.all_of + chosen) + barred).join(" and ")}"
  }

  missing = condition.all_of.filter(term => not term.is_in(app))
  if not missing.is_empty() { return "lacks {labels(missing).join(" and ")}" }
  present = condition.none_of.filter(term => term.is_in(app))
  if not present.is_empty() { return "is ruled out by {labels(present).join(" and ")}" }
  "has no {labels(condition.any_of).join(" or ")}"
}

fn labels(terms: [Term]) -> List<Text> { terms.map(term => term.label()) }
