// A sweep deletes the empty categories in one go. This works out which would go, and which stay.
import ./answers { Answers }
import ./apps { App }
import ./categories { Category, Id }
import ./findings { Finding, Survey, starves, starving_is_found }
import ./outline { Change, Outline }
import ./shelving { Shelving }
import ./tree { Tree, branch_is_least, reached_is_above, removal_keeps_descent }

// A pin in an empty branch is one that a gone app has left.
pub type Reason = starved | under(starved: Id) | pinned
pub data Spared { key id: Id, reason: Reason }

// Both lists are in the order that the outline is read.
pub data Sweep { going: List<Id>, staying: List<Spared> }

// A category that holds no app, on its own shelf or anywhere under it.
spec fn is_empty_category(id: Id, outline: Outline, apps: [App]) -> Bool {
  outline.tree.categories.any(it => it.id == id)
    and every app in apps { not outline.tree.branch(id).has(outline.home_of(app)) }
}

spec fn is_starving(id: Id, outline: Outline, apps: [App]) -> Bool {
  any it in outline.tree.categories { it.id == id and starves(it, outline, apps) }
}

spec fn should_go(id: Id, outline: Outline, apps: [App]) -> Bool {
  is_empty_category(id, outline, apps)
    and (every top: Id {
      not (is_starving(top, outline, apps) and outline.tree.branch(top).has(id))
    })
    and every _, shelf in outline.pins { not outline.tree.branch(id).has(shelf) }
}

spec fn is_true_of(id: Id, reason: Reason, outline: Outline, apps: [App]) -> Bool {
  match reason {
    :starved => is_starving(id, outline, apps)
    :under(top) =>
      top != id and is_starving(top, outline, apps) and outline.tree.branch(top).has(id)
    :pinned => any _, shelf in outline.pins { outline.tree.branch(id).has(shelf) }
  }
}

pub fn Sweep.new(outline: Outline, answers: Answers) -> Sweep {
  spec apps = answers.apps
  claim every id: Id { result.going.has(id) == should_go(id, outline, apps) }
  claim every id: Id {
    result.staying.any(it => it.id == id)
      == (is_empty_category(id, outline, apps) and not should_go(id, outline, apps))
  }

  claim every it in result.staying { is_true_of(it.id, it.reason, outline, apps) }

  shelving = Shelving(outline, answers)
  starved = starved_categories(outline, answers)
  order = Set.of(outline.tree.reading_order())
  empty = empty_categories(outline.tree, shelving)
    .sorted_by(id => order.position(id) else panic("every category is read"))

  var going = List<Id>(), staying = List<Spared>()
  prove every id: Id { empty.has(id) == is_empty_category(id, outline, apps) }
  for at, id in empty {
    invariant every other: Id {
      going.has(other) == (empty[..at].has(other) and should_go(other, outline, apps))
    }

    invariant every other: Id {
      staying.any(it => it.id == other)
        == (empty[..at].has(other) and not should_go(other, outline, apps))
    }

    match reason_to_stay(id, outline, starved) {
      some(reason) => staying.push(Spared { id, reason })
      none => going.push(id)
    }
  }

  Sweep { going, staying }
}

pub fn Sweep.change(self) -> Change {
  claim result is :remove_all(ids) and every id: Id { ids.has(id) == @going.has(id) }

  :remove_all(Set.of(@going))
}

pub fn empty_categories(tree: Tree, shelving: Shelving) -> List<Id> {
  claim every id: Id {
    result.has(id)
      == (tree.categories.any(it => it.id == id)
        and every home in shelving.homes { not tree.branch(id).has(home) })
  }

  homes = Set.of(shelving.homes)
  tree.categories.map(category => category.id).filter(id => not tree.branch(id).has_any(homes))
}

fn starved_categories(outline: Outline, answers: Answers) -> List<Id> {
  claim every id: Id { result.has(id) == is_starving(id, outline, answers.apps) }

  found = Survey(outline, answers).findings
  prove every it in outline.tree.categories {
    found.has(Finding { shelf: it.id, problem: :starved }) == starves(it, outline, answers.apps)
  } by {
    starving_is_found(it, outline, answers)
  }

  outline.tree.categories
    .map(category => category.id)
    .filter(shelf => found.has(Finding { shelf, problem: :starved }))
}

// Parents come first in `starved`, so the last whose branch has a category is the nearest to it.
fn reason_to_stay(id: Id, outline: Outline, starved: [Id]) -> Reason? {
  spec is_spared = any top in starved { outline.tree.branch(top).has(id) }
  spec has_pin = any _, shelf in outline.pins { outline.tree.branch(id).has(shelf) }
  claim match result {
    some(:starved) => starved.has(id) and is_spared
    some(:under(top)) => top != id and starved.has(top) and outline.tree.branch(top).has(id)
    some(:pinned) => has_pin
    none => not is_spared and not has_pin
  }

  if starved.last_where(top => outline.tree.branch(top).has(id)) is some(top) {
    return if top == id { :starved } else { :under(top) }
  }

  if outline.pins_within(id).is_empty() { none } else { :pinned }
}

// Confirming is never refused, deletes just what was listed, and leaves every app and pin in place.
pub proof fn sweep_is_kept(outline: Outline, answers: Answers) {
  require Sweep(outline, answers) returns _
  require Sweep(outline, answers).change() returns _
  require outline.after(Sweep(outline, answers).change()) returns _
  require every id: Id { outline.tree.branch(id) returns _ }

  spec listed = Sweep(outline, answers)

  claim outline.after(listed.change()) is some(next)
    and next.tree.categories == outline.tree.categories.filter(it => not listed.going.has(it.id))
    and (every app in answers.apps { next.home_of(app) == outline.home_of(app) })
    and every app_id: Text { next.pins.get(app_id) == outline.pins.get(app_id) }

  :remove_all(gone) = listed.change() else return
  prove every child in outline.tree.categories {
    gone.has(child.id) or not gone.has(child.parent)
  } by {
    if gone.has(child.parent) { child_goes_too(child, outline, answers.apps) }
  }

  prove outline.allows(listed.change())
  next = outline.after(listed.change()) else return
  prove every app in answers.apps { next.home_of(app) == outline.home_of(app) } by {
    if not outline.is_pinned(app) { removal_keeps_descent(outline.tree, next.tree, gone, app) }
  }
}

// No app reaches an empty category, so nothing under one is starved.
proof fn child_goes_too(child: Category, outline: Outline, apps: [App]) {
  require outline.tree.categories.has(child), should_go(child.parent, outline, apps)
  require every id: Id { outline.tree.branch(id) returns _ }
  claim should_go(child.id, outline, apps)

  branch = outline.tree.branch(child.parent)
  branch_is_least(outline.tree, child.id, branch)
  prove every app in apps {
    outline.is_pinned(app) or not outline.tree.is_reached(child.parent, app)
  } by {
    reached_is_above(outline.tree, child.parent, app)
  }

  prove not starves(child, outline, apps)
}
