// A sweep deletes the empty categories in one go. This works out which would go, and which stay.
import ./answers { Answers }
import ./categories { Id }
import ./findings { findings, intakes }
import ./names { reading_order }
import ./outline { Change, Outline }
import ./shelving { Shelving }
import ./tree { Tree }

// A pin in an empty branch is one that a gone app has left.
pub type Reason = starved | under(starved: Id) | pinned
pub data Spared { key id: Id, reason: Reason }

// Both lists are in the order that the outline is read.
pub data Sweep { going: List<Id>, staying: List<Spared> }

pub fn Sweep.new(outline: Outline, answers: Answers) -> Sweep {
  shelving = Shelving(outline, answers)
  starved = findings(outline, shelving, intakes(outline, answers))
    .filter(finding => finding.problem == :starved)
    .map(finding => finding.shelf)
  order = Set.of(reading_order(outline.tree))
  empty = empty_categories(outline.tree, shelving)
    .sorted_by(id => order.position(id) else panic("every category is read"))

  var going = List<Id>(), staying = List<Spared>()
  for id in empty {
    match reason_to_stay(id, outline, starved) {
      some(reason) => staying.push(Spared { id, reason })
      none => going.push(id)
    }
  }

  Sweep { going, staying }
}

pub fn Sweep.change(self) -> Change { :remove_all(Set.of(@going)) }

pub fn empty_categories(tree: Tree, shelving: Shelving) -> List<Id> {
  homes = Set.of(shelving.homes)
  tree.categories.map(category => category.id).filter(id => not tree.branch(id).has_any(homes))
}

// Parents come first in `starved`, so the last one above a category is the nearest.
fn reason_to_stay(id: Id, outline: Outline, starved: [Id]) -> Reason? {
  if starved.has(id) { return :starved }
  if starved.last_where(top => outline.tree.branch(top).has(id)) is some(top) { return :under(top) }
  if outline.pins_within(id).is_empty() { none } else { :pinned }
}
