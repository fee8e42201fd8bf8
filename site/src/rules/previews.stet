// What a change to the outline would do to the apps.
import ./apps { App }
import ./categories { Id }
import ./outline { Outline }
import ./shelving { Shelving }

// `movers` has the positions in the catalog of the apps whose homes would change.
pub type Preview {
  pub readonly outline: Outline,
  pub readonly before: Shelving,
  pub readonly after: Shelving,
  pub readonly movers: List<Size>,
}

// The movers that would go from one shelf to another.
pub data Flow { from: Id, to: Id, positions: List<Size> }

pub fn Preview.new(now: Outline, next: Outline, apps: [App]) -> Preview {
  claim result.outline == next
  claim every position, app in apps {
    result.movers.has(position) == (now.home_of(app) != next.home_of(app))
      and result.before.homes[position] == now.home_of(app)
      and result.after.homes[position] == next.home_of(app)
  }

  (before, after) = (Shelving(now, apps), Shelving(next, apps))
  var movers = List<Size>()
  for position in 0..apps.size {
    if before.homes[position] != after.homes[position] { movers.push(position) }
  }

  Preview { outline: next, before, after, movers }
}

// The largest flow comes first.
pub fn Preview.flows(self) -> List<Flow> {
  var groups = Map<(Id, Id), List<Size>>()
  for position in @movers {
    groups.get_or_insert((@before.homes[position], @after.homes[position]), []).push(position)
  }

  groups
    .map(((from, to), positions) => Flow { from, to, positions })
    .sorted_by(flow => -flow.positions.size)
}

// How many apps would come into these shelves from others, and how many would go the other way.
pub fn Preview.traffic(self, shelves: Set<Id>) -> (Int, Int) {
  crossings = @movers.map(at => (shelves.has(@before.homes[at]), shelves.has(@after.homes[at])))
  (crossings.count(it => it == (false, true)), crossings.count(it => it == (true, false)))
}
