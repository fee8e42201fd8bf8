// What a change to the outline would do to the apps.
import ./answers { Answers }
import ./categories { Id }
import ./findings { Finding, FindingChanges, findings, intakes }
import ./outline { Outline }
import ./shelving { Shelving }

// `movers` has the positions in the catalog of the apps whose homes would change.
pub type Preview {
  pub readonly outline: Outline,
  pub readonly before: Shelving,
  pub readonly after: Shelving,
  pub readonly movers: List<Size>,
}
  claim @before.homes.size == @after.homes.size
  // Each is listed once, in the catalog's order.
  claim @movers
    == range_list(0, @before.homes.size).filter(at => @before.homes[at] != @after.homes[at])

// The movers that would go from one shelf to another.
pub data Flow { from: Id, to: Id, positions: List<Size> }

pub fn Preview.new(now: Outline, next: Outline, answers: Answers) -> Preview {
  spec apps = answers.apps
  claim result.outline == next and result.before.homes.size == apps.size
  claim every position, app in apps {
    result.movers.has(position) == (now.home_of(app) != next.home_of(app))
      and result.before.homes[position] == now.home_of(app)
      and result.after.homes[position] == next.home_of(app)
  }

  (before, after) = (Shelving(now, answers), Shelving(next, answers))
  var movers = List<Size>()
  for position in 0..answers.apps.size {
    if before.homes[position] != after.homes[position] { movers.push(position) }
  }

  Preview { outline: next, before, after, movers }
}

// `now` has the findings before the change. Those of a deleted category go with it, and aren't said
// to clear.
pub fn Preview.finding_changes(self, now: [Finding], answers: Answers) -> FindingChanges {
  later = findings(@outline, @after, intakes(@outline, answers))
  FindingChanges.between(now.filter(it => @outline.tree.has(it.shelf)), later)
}

// The largest flow comes first.
pub fn Preview.flows(self) -> List<Flow> {
  // Each mover is in just one flow, which is the one between its two homes.
  claim every flow in result {
    not flow.positions.is_empty()
      and flow.positions
        == @movers.filter(at => @before.homes[at] == flow.from and @after.homes[at] == flow.to)
  }

  claim every at in @movers {
    result.any(flow => @before.homes[at] == flow.from and @after.homes[at] == flow.to)
  }

  claim result.all_distinct(flow => (flow.from, flow.to))
  claim every at in 1..result.size { result[at - 1].positions.size >= result[at].positions.size }

  @movers
    .group_by(at => (@before.homes[at], @after.homes[at]))
    .map(((from, to), positions) => Flow { from, to, positions })
    .sorted_by(flow => -flow.positions.size)
}

// How many apps would come into these shelves from others, and how many would go the other way.
pub fn Preview.traffic(self, shelves: Set<Id>) -> (Int, Int) {
  spec everyone = range_list(0, @before.homes.size)
  claim result.0
    == everyone.count(at => shelves.has(@after.homes[at]) and not shelves.has(@before.homes[at]))
  claim result.1
    == everyone.count(at => shelves.has(@before.homes[at]) and not shelves.has(@after.homes[at]))

  // They account for the whole change in the branch's count.
  claim @before.count_within(shelves) + result.0 - result.1 == @after.count_within(shelves)

  crossings = @movers.map(at => (shelves.has(@before.homes[at]), shelves.has(@after.homes[at])))
  (crossings.count(it => it == (false, true)), crossings.count(it => it == (true, false)))
}
