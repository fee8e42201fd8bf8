// Where each app of a catalog lives. A shelf is the root or a category, and holds only the apps
// whose home it is, and not those in the categories under it.
import ./answers { Answers }
import ./apps { App }
import ./categories { Category, Id, is_in_order, lists, root }
import ./outline { Outline }

// `homes` has a shelf for each app, in the catalog's order.
pub type Shelving { pub readonly homes: List<Id> }

// How many apps have this shelf as their home.
pub spec fn count_on(outline: Outline, apps: [App], shelf: Int) -> Int {
  apps.map(app => outline.home_of(app)).count(home => home == shelf)
}

pub fn Shelving.new(outline: Outline, answers: Answers) -> Shelving {
  spec apps = answers.apps
  claim result.homes == apps.map(app => outline.home_of(app))
  claim every shelf: Id { result.count(shelf) == count_on(outline, apps, shelf) }

  // No app is lost, and none is counted twice.
  claim result.count(root) + outline.tree.categories.sum(it => result.count(it.id)) == apps.size

  routes = answers.routes(outline.tree)
  homes = List.filled_by(routes.size, position => {
    outline.pins.get(answers.apps[position].id)
      else routes[position].last()
      else panic("a route begins at the root")
  })

  proof counts_add_up(outline.tree.categories, homes)
  Shelving { homes }
}

pub fn Shelving.count(self, shelf: Id) -> Int { @homes.count(home => home == shelf) }

pub fn Shelving.count_within(self, shelves: Set<Id>) -> Int {
  @homes.count(home => shelves.has(home))
}

// The positions in the catalog of the apps on a shelf.
pub fn Shelving.positions_on(self, shelf: Id) -> List<Size> {
  claim result == range_list(0, @homes.size).filter(position => @homes[position] == shelf)

  var positions = List<Size>()
  for position, home in @homes {
    if home == shelf { positions.push(position) }
  }

  positions
}

// The categories' counts add up to the number of apps that are in one of them.
proof fn counts_add_up(listed: [Category], homes: [Id]) {
  require is_in_order(listed), every category in listed { category.id != root }
  claim homes.count(home => home == root) + listed.sum(it => homes.count(home => home == it.id))
    == homes.count(home => lists(listed, home))

  last = listed.last() else return
  rest = listed[..listed.size - 1]
  counts_add_up(rest, homes)
  prove not lists(rest, last.id)
  prove every home: Id {
    lists(listed, home) == (lists(rest, home) or home == last.id)
  }

  prove homes.count(home => lists(listed, home))
    == homes.count(home => lists(rest, home)) + homes.count(home => home == last.id)
}
