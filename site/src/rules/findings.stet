// What's wrong with an outline: categories that are starved, crowded or matched by nothing.
import ./answers { Answers }
import ./apps { App }
import ./categories { Category, Id, root }
import ./conditions { Condition }
import ./outline { Change, Outline }
import ./shelving { Shelving }
import ./tree { Place, first_match }

part proofs/findings

// `thief` is an earlier sibling that takes `count` apps that a category would have accepted.
pub data Theft { key thief: Id, count: Int }

// What becomes of the apps that reach a category's parent and meet its condition. The thefts are in
// the siblings' order. Pinned apps don't descend, so they aren't counted.
pub data Intake { received: Int = 0, thefts: List<Theft> = [] }

pub fn Intake.lost(self) -> Int { @thefts.sum(theft => theft.count) }
pub fn Intake.wanted(self) -> Int { @received + @lost() }

pub type Problem = starved | crowded | unmatched
pub data Finding { shelf: Id, problem: Problem }

// A category wants the apps that aren't pinned, reach its parent and meet its condition.
pub spec fn wants(outline: Outline, category: Category, app: App) -> Bool {
  not outline.is_pinned(app)
    and outline.tree.is_reached(category.parent, app)
    and category.condition.accepts(app)
}

// How many of those go to `taker`, which is the category itself or one of its siblings.
pub spec fn taken_by(taker: Id, outline: Outline, category: Category, apps: [App]) -> Int {
  apps.count(
    app => wants(outline, category, app)
      and first_match(outline.tree.categories, category.parent, app) == taker
  )
}

pub spec fn thieves_of(category: Category, outline: Outline, apps: [App]) -> [Category] {
  outline.tree.categories.filter(
    it => it.parent == category.parent
      and it.id != category.id
      and taken_by(it.id, outline, category, apps) > 0
  )
}

// Every sibling that takes any is listed, in order, with just the number that it takes.
pub spec fn is_intake_of(
  category: Category,
  outline: Outline,
  apps: [App],
  intake: Intake,
) -> Bool {
  thieves = thieves_of(category, outline, apps)
  intake.received == taken_by(category.id, outline, category, apps)
    and intake.thefts.size == thieves.size
    and every at, theft in intake.thefts {
      theft.thief == thieves[at].id
        and theft.count == taken_by(theft.thief, outline, category, apps)
    }
}

// The intake of every category.
pub fn intakes(outline: Outline, answers: Answers) -> Map<Id, Intake> {
  spec apps = answers.apps
  claim every category in outline.tree.categories {
    result.get(category.id) is some(intake) and is_intake_of(category, outline, apps, intake)
  }

  var routes = answers.routes(outline.tree)
  for position, app in answers.apps {
    if outline.is_pinned(app) { routes[position].clear() }
  }

  var found = Map<Id, Intake>()
  for at, category in outline.tree.categories {
    invariant every done in outline.tree.categories[..at] {
      found.get(done.id) is some(intake) and is_intake_of(done, outline, apps, intake)
    }

    found[category.id] = intake_of(category, outline, answers, routes)
  }

  found
}

fn intake_of(category: Category, outline: Outline, answers: Answers, routes: [List<Id>]) -> Intake {
  spec apps = answers.apps
  proved require routes.size == apps.size
  proved require every position, route in routes { is_route_of(apps[position], outline, route) }
  proved require outline.tree.categories.has(category)
  claim is_intake_of(category, outline, apps, result)

  accepted = answers.to(category.condition)
  var takers = Map<Id, Int>()
  for position, route in routes {
    invariant every taker: Id {
      (takers.get(taker) else 0) == taken_by(taker, outline, category, apps[..position])
    }

    invariant every _, count in takers { count > 0 }

    step = route.find(category.parent) else continue
    if accepted[position] { takers.get_or_insert(route[step + 1], 0) += 1 }
  }

  thieves = outline.tree.categories.filter(
    it => it.parent == category.parent and it.id != category.id and takers.has(it.id)
  )
  prove thieves == thieves_of(category, outline, apps)
  thefts = thieves.map(it => Theft { thief: it.id, count: takers.get(it.id) else 0 })
  Intake { received: takers.get(category.id) else 0, thefts }
}

spec fn is_route_of(app: App, outline: Outline, route: [Id]) -> Bool {
  listed = outline.tree.categories
  (every shelf: Id {
    route.has(shelf) == (not outline.is_pinned(app) and outline.tree.is_reached(shelf, app))
  })
    and every step in 0..route.size { first_match(listed, route[step], app) == route.get(step + 1) }
}

// A category is starved if earlier siblings take more than half of what it would accept. One with
// no condition is there for the leftovers, so it's only starved if they leave it nothing.
pub fn is_starved(category: Category, intake: Intake) -> Bool {
  intake.lost() > intake.received and (intake.received == 0 or not category.condition.is_empty())
}

// Where a whole branch is empty or starved, only its top is at fault. A shelf of pinned apps is
// fine.
fn is_unmatched(
  category: Category,
  outline: Outline,
  shelving: Shelving,
  intakes: Map<Id, Intake>,
) -> Bool {
  if intakes[category.id].wanted() != 0 { return false }
  if shelving.count_within(outline.tree.branch(category.id)) != 0 { return false }
  if category.parent == root { return true }
  above = intakes[category.parent]
  above.received > 0
    or above.wanted() == 0 and shelving.count_within(outline.tree.branch(category.parent)) > 0
}

fn crowded_shelves(outline: Outline, shelving: Shelving) -> List<Id> {
  claim every shelf: Id {
    result.has(shelf) == (outline.tree.has(shelf) and shelving.count(shelf) > outline.shelf_limit)
  }

  claim every at in 1..result.size { shelving.count(result[at - 1]) >= shelving.count(result[at]) }

  shelves = [root] + outline.tree.categories.map(category => category.id)
  shelves
    .filter(shelf => shelving.count(shelf) > outline.shelf_limit)
    .sorted_by(shelf => -shelving.count(shelf))
}

// Where an outline puts the apps, and what's wrong with it. This is the usual way to get findings.
pub data Survey { shelving: Shelving, findings: List<Finding> }

pub fn Survey.new(outline: Outline, answers: Answers) -> Survey {
  shelving = Shelving(outline, answers)
  Survey { shelving, findings: findings(outline, shelving, intakes(outline, answers)) }
}

// The starved categories, then the crowded shelves from the fullest down, then the unmatched. It's
// for a caller that has the shelving already, since that's slow to work out again.
pub fn findings(outline: Outline, shelving: Shelving, intakes: Map<Id, Intake>) -> List<Finding> {
  claim every shelf: Id {
    result.has(Finding { shelf, problem: :starved }) == any it in outline.tree.categories {
      it.id == shelf and intakes.get(shelf) is some(intake) and is_starved(it, intake)
    }
  }

  claim every shelf: Id {
    result.has(Finding { shelf, problem: :crowded })
      == (outline.tree.has(shelf) and shelving.count(shelf) > outline.shelf_limit)
  }

  claim every shelf: Id {
    result.has(Finding { shelf, problem: :unmatched }) == any it in outline.tree.categories {
      it.id == shelf and is_unmatched(it, outline, shelving, intakes)
    }
  }

  listed = outline.tree.categories
  starved = listed.filter(category => is_starved(category, intakes[category.id]))
  crowded = crowded_shelves(outline, shelving)
  unmatched = listed.filter(category => is_unmatched(category, outline, shelving, intakes))

  starved.map(category => Finding { shelf: category.id, problem: :starved })
    + crowded.map(shelf => Finding { shelf, problem: :crowded })
    + unmatched.map(category => Finding { shelf: category.id, problem: :unmatched })
}

// How the findings would differ after an edit or an update. Each list keeps the findings' order.
pub data FindingChanges { appearing: List<Finding>, clearing: List<Finding> }

pub fn FindingChanges.between(now: [Finding], later: [Finding]) -> FindingChanges {
  claim every it: Finding {
    result.appearing.has(it) == (later.has(it) and not now.has(it))
      and result.clearing.has(it) == (now.has(it) and not later.has(it))
  }

  FindingChanges {
    appearing: later.filter(finding => not now.has(finding)),
    clearing: now.filter(finding => not later.has(finding)),
  }
}

// The move that gives a category first pick over one of its thieves.
pub fn move_above(category: Category, thief: Id) -> Change {
  :move(category.id, Place { parent: category.parent, before: thief })
}

// The later siblings that a category takes apps from, and how many from each.
pub fn victims_of(thief: Id, intakes: Map<Id, Intake>) -> List<(Id, Int)> {
  claim every (victim, count) in result {
    intakes.get(victim) is some(intake) and intake.thefts.has(Theft { thief, count })
  }

  claim every victim, intake in intakes {
    if intake.thefts.any(it => it.thief == thief) { result.any(it => it.0 == victim) }
  }

  var victims = List<(Id, Int)>()
  for victim, intake in intakes {
    if intake.thefts.first_where(it => it.thief == thief) is some(theft) {
      victims.push((victim, theft.count))
    }
  }

  victims
}

// What the page says of a category's intake, in terms of the apps themselves.
pub proof fn thefts_add_up(category: Category, outline: Outline, apps: [App], intake: Intake) {
  require outline.tree.categories.has(category), is_intake_of(category, outline, apps, intake)

  // Each app that it wants is either received or put down to exactly one thief.
  claim intake.received + intake.thefts.sum(it => it.count)
    == apps.count(app => wants(outline, category, app))

  // Only an earlier sibling is ever blamed.
  claim every theft in intake.thefts {
    is_earlier_sibling(outline.tree.categories, theft.thief, category)
  }

  wanted_are_taken(category, outline, apps)
  thieves = thieves_of(category, outline, apps)
  prove intake.thefts.map(it => it.count)
    == thieves.map(it => taken_by(it.id, outline, category, apps))
  prove every thief in thieves {
    is_earlier_sibling(outline.tree.categories, thief.id, category)
  } by {
    thief_is_earlier(thief.id, category, outline, apps)
  }
}

// Starved, as README.md defines it.
pub spec fn starves(category: Category, outline: Outline, apps: [App]) -> Bool {
  wanted = apps.count(app => wants(outline, category, app))
  lost = wanted - taken_by(category.id, outline, category, apps)
  if category.condition == Condition {} { wanted > 0 and lost == wanted } else { 2 * lost > wanted }
}

// A category is reported as starved just when README.md says that it is.
pub proof fn starving_is_found(category: Category, outline: Outline, answers: Answers) {
  spec apps = answers.apps

  require outline.tree.categories.has(category)
  require Survey(outline, answers) returns _

  claim Survey(outline, answers).findings.has(Finding { shelf: category.id, problem: :starved })
    == starves(category, outline, apps)

  intake = intakes(outline, answers).get(category.id) else return
  thefts_add_up(category, outline, apps, intake)
}

// The page suggests deleting a category that matches nothing, so it mustn't say that of one in use.
pub proof fn unmatched_is_unused(category: Category, outline: Outline, answers: Answers) {
  spec apps = answers.apps

  require outline.tree.categories.has(category)
  require Survey(outline, answers) returns _
  require Survey(outline, answers).findings.has(Finding { shelf: category.id, problem: :unmatched })

  claim every app in apps { not wants(outline, category, app) }
  claim every app in apps {
    not outline.tree.branch(category.id).has(outline.home_of(app))
  }

  intake = intakes(outline, answers).get(category.id) else return
  thefts_add_up(category, outline, apps, intake)
  shelving = Shelving(outline, answers)
  prove is_unmatched(category, outline, shelving, intakes(outline, answers))
  prove shelving.count_within(outline.tree.branch(category.id)) == 0
  prove every home in shelving.homes { not outline.tree.branch(category.id).has(home) }
  prove every at, app in apps { shelving.homes[at] == outline.home_of(app) }
}

pub spec fn is_earlier_sibling(listed: [Category], id: Id, category: Category) -> Bool {
  any at, it in listed {
    it.id == id and it.parent == category.parent and listed[at + 1..].has(category)
  }
}
