// How the apps of a newer file differ from those that are in use. They're matched by id.
import ./apps { App }
import ./categories { Category, Id, root }
import ./conditions { Term }
import ./outline { Outline }
import ./tree { Tree }

// Where two versions of an app part ways: the first category whose answer differs, whether it now
// accepts the app, and those of its terms that the app has gained or lost.
pub data Turn { category: Id, now_accepts: Bool, gained: List<Term>, lost: List<Term> }

// Which parts of an app differ.
pub data Edits { name: Bool = false, description: Bool = false, tags: Bool = false }

pub type Fate = arrived | gone | moved(to: Id, turn: Turn) | edited(Edits) | unchanged

// `home` is where the app lives now, or where it would land if it has just arrived.
pub data Report { name: Text, home: Id, fate: Fate }

// A report on every app of either catalog, by its id. Those of the file come first, in its order.
pub fn compare(outline: Outline, current: [App], opened: [App]) -> Map<Text, Report> {
  var positions = Map<Text, Size>()
  for position, app in current { positions[app.id] = position }

  var reports = Map<Text, Report>()
  for app in opened {
    reports[app.id] = if positions.get(app.id) is some(position) {
      report_on(outline, current[position], app)
    } else {
      Report { name: app.name, home: outline.home_of(app), fate: :arrived }
    }
  }

  for app in current {
    if not reports.has(app.id) {
      reports[app.id] = Report { name: app.name, home: outline.home_of(app), fate: :gone }
    }
  }

  reports
}

fn report_on(outline: Outline, before: App, after: App) -> Report {
  (home, next_home) = (outline.home_of(before), outline.home_of(after))
  edits = Edits {
    name: before.name != after.name,
    description: before.description != after.description,
    tags: Set.of(before.tags) != Set.of(after.tags),
  }

  fate: Fate = if home != next_home {
    :moved(next_home, turn_of(outline.tree, before, after) else panic("the same way ends alike"))
  } else if edits != Edits {} {
    :edited(edits)
  } else {
    :unchanged
  }

  Report { name: after.name, home, fate }
}

// Both versions descend together for as long as each category gives them the same answer.
fn turn_of(tree: Tree, before: App, after: App) -> Turn? {
  var here = root
  for category in tree.categories {
    if category.parent != here { continue }
    is_accepted = category.condition.accepts(after)
    if is_accepted != category.condition.accepts(before) { return turn_at(category, before, after) }
    if is_accepted { here = category.id }
  }

  none
}

fn turn_at(category: Category, before: App, after: App) -> Turn {
  terms = Set.of(category.condition.terms()).keys()
  Turn {
    category: category.id,
    now_accepts: category.condition.accepts(after),
    gained: terms.filter(term => term.is_in(after) and not term.is_in(before)),
    lost: terms.filter(term => term.is_in(before) and not term.is_in(after)),
  }
}
