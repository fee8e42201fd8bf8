// What's wrong with an outline: categories that are starved, crowded or matched by nothing.
import ./apps { App }
import ./categories { Category, Id, root }
import ./outline { Change, Outline }
import ./shelving { Shelving }
import ./tree { Place }

// `thief` is an earlier sibling that takes `count` apps that a category would have accepted.
pub data Theft { key thief: Id, count: Int }

// What becomes of the apps that reach a category's parent and meet its condition. The thefts are in
// the siblings' order. Pinned apps don't descend, so they aren't counted.
pub data Intake { received: Int = 0, thefts: List<Theft> = [] }

pub fn Intake.lost(self) -> Int { @thefts.sum(theft => theft.count) }
pub fn Intake.wanted(self) -> Int { @received + @lost() }

pub type Problem = starved | crowded | unmatched
pub data Finding { shelf: Id, problem: Problem }

// The intake of every category.
pub fn intakes(outline: Outline, apps: [App]) -> Map<Id, Intake> {
  routes = apps.map(app => if outline.is_pinned(app) { [] } else { outline.tree.route(app) })
  Map.of(
    outline.tree.categories,
    category => (category.id, intake_of(category, outline, apps, routes)),
  )
}

fn intake_of(category: Category, outline: Outline, apps: [App], routes: [List<Id>]) -> Intake {
  var takers = Map<Id, Int>()
  for position, route in routes {
    step = route.find(category.parent) else continue
    if category.condition.accepts(apps[position]) { takers.get_or_insert(route[step + 1], 0) += 1 }
  }

  thefts = outline.tree.children(category.parent)
    .filter(sibling => sibling.id != category.id)
    .filter_map(sibling => takers.get(sibling.id).map(count => Theft { thief: sibling.id, count }))
  Intake { received: takers.get(category.id) else 0, thefts }
}

// A category is starved if earlier siblings take more than half of what it would accept. One with
// no condition is there for the leftovers, so it's only starved if they leave it nothing.
pub fn is_starved(category: Category, intake: Intake) -> Bool {
  intake.lost() > intake.received and (intake.received == 0 or not category.condition.is_empty())
}

// The starved categories, then the crowded shelves from the fullest down, then the unmatched.
pub fn findings(outline: Outline, shelving: Shelving, intakes: Map<Id, Intake>) -> List<Finding> {
  listed = outline.tree.categories
  starved = listed.filter(category => is_starved(category, intakes[category.id]))
  crowded = ([root] + listed.map(category => category.id))
    .filter(shelf => shelving.count(shelf) > outline.shelf_limit)
    .sorted_by(shelf => -shelving.count(shelf))

  // Where a whole branch is empty, only its top is at fault. A shelf of pinned apps is fine.
  unmatched = listed.filter(category => {
    is_parent_fed = category.parent == root or intakes[category.parent].received > 0
    is_parent_fed
      and intakes[category.id].wanted() == 0
      and shelving.count_within(outline.tree.branch(category.id)) == 0
  })

  starved.map(category => Finding { shelf: category.id, problem: :starved })
    + crowded.map(shelf => Finding { shelf, problem: :crowded })
    + unmatched.map(category => Finding { shelf: category.id, problem: :unmatched })
}

// The move that gives a category first pick over one of its thieves.
pub fn move_above(category: Category, thief: Id) -> Change {
  :move(category.id, Place { parent: category.parent, before: thief })
}

// The later siblings that a category takes apps from, and how many from each.
pub fn victims_of(thief: Id, intakes: Map<Id, Intake>) -> List<(Id, Int)> {
  var victims = List<(Id, Int)>()
  for victim, intake in intakes {
    if intake.thefts.first_where(it => it.thief == thief) is some(theft) {
      victims.push((victim, theft.count))
    }
  }

  victims
}
