// How the apps of a newer file differ from those that are in use. They're matched by id.
import ./apps { App }
import ./categories { Category, Id, root }
import ./conditions { Term }
import ./outline { Outline }
import ./tree { Tree }

// Where two versions of an app part ways: the first category whose answer differs, whether it now
// accepts the app, and those of its terms that the app has gained or lost.
pub data Turn { category: Id, now_accepts: Bool, gained: List<Term>, lost: List<Term> }

// Which parts of an app differ.
pub data Edits { name: Bool = false, description: Bool = false, tags: Bool = false }

pub type Fate = arrived | gone | moved(to: Id, turn: Turn) | edited(Edits) | unchanged

// `home` is where the app lives now, or where it would land if it has just arrived.
pub data Report { name: Text, home: Id, fate: Fate }

// The groups of an app that's in both catalogs, as README.md defines them.
pub spec fn is_report_on(before: App, after: App, outline: Outline, report: Report) -> Bool {
  stays = outline.home_of(before) == outline.home_of(after)
  edits = Edits {
    name: before.name != after.name,
    description: before.description != after.description,
    tags: before.tags.any(tag => not after.tags.has(tag))
      or after.tags.any(tag => not before.tags.has(tag)),
  }

  report.home == outline.home_of(before) and match report.fate {
    :arrived | :gone => false
    :moved(to, _) => not stays and to == outline.home_of(after)
    :edited(told) => stays and told == edits and edits != Edits {}
    :unchanged => stays and edits == Edits {}
  }
}

pub spec fn is_listed(id: Str, apps: [App]) -> Bool { apps.any(app => app.id == id) }

pub spec fn is_true_of(
  id: Str,
  report: Report,
  outline: Outline,
  current: [App],
  opened: [App],
) -> Bool {
  match report.fate {
    :arrived => not is_listed(id, current)
      and opened.any(app => app.id == id and report.home == outline.home_of(app))
    :gone => not is_listed(id, opened)
      and current.any(app => app.id == id and report.home == outline.home_of(app))
    else => any before in current {
      any after in opened {
        before.id == id and after.id == id and is_report_on(before, after, outline, report)
      }
    }
  }
}

// A report on every app of either catalog, by its id. Those of the file come first, in its order.
pub fn compare(outline: Outline, current: [App], opened: [App]) -> Map<Text, Report> {
  claim every id: Text {
    result.has(id) == (is_listed(id, current) or is_listed(id, opened))
  }

  claim every _, report in result { outline.tree.has(report.home) }
  claim every id, report in result { is_true_of(id, report, outline, current, opened) }

  var positions = Map<Text, Size>()
  for position, app in current {
    invariant every id: Text { positions.has(id) == is_listed(id, current[..position]) }
    invariant every id, found in positions { current.get(found)?.id == id }

    positions[app.id] = position
  }

  var reports = Map<Text, Report>()
  for at, app in opened {
    invariant every id: Text { reports.has(id) == is_listed(id, opened[..at]) }
    invariant every id, report in reports { is_true_of(id, report, outline, current, opened) }

    reports[app.id] = if positions.get(app.id) is some(position) {
      report_on(outline, current[position], app)
    } else {
      Report { name: app.name, home: outline.home_of(app), fate: :arrived }
    }
  }

  for at, app in current {
    invariant every id: Text {
      reports.has(id) == (is_listed(id, opened) or is_listed(id, current[..at]))
    }

    invariant every id, report in reports { is_true_of(id, report, outline, current, opened) }

    if not reports.has(app.id) {
      reports[app.id] = Report { name: app.name, home: outline.home_of(app), fate: :gone }
    }
  }

  reports
}

fn report_on(outline: Outline, before: App, after: App) -> Report {
  claim is_report_on(before, after, outline, result)

  (home, next_home) = (outline.home_of(before), outline.home_of(after))
  edits = Edits {
    name: before.name != after.name,
    description: before.description != after.description,
    tags: Set.of(before.tags) != Set.of(after.tags),
  }

  fate: Fate = if home != next_home {
    :moved(next_home, turn_of(outline.tree, before, after) else panic("the same way ends alike"))
  } else if edits != Edits {} {
    :edited(edits)
  } else {
    :unchanged
  }

  Report { name: after.name, home, fate }
}

// Both versions descend together for as long as each category gives them the same answer.
fn turn_of(tree: Tree, before: App, after: App) -> Turn? {
  var here = root
  for category in tree.categories {
    if category.parent != here { continue }
    is_accepted = category.condition.accepts(after)
    if is_accepted != category.condition.accepts(before) { return turn_at(category, before, after) }
    if is_accepted { here = category.id }
  }

  none
}

fn turn_at(category: Category, before: App, after: App) -> Turn {
  terms = Set.of(category.condition.terms()).keys()
  Turn {
    category: category.id,
    now_accepts: category.condition.accepts(after),
    gained: terms.filter(term => term.is_in(after) and not term.is_in(before)),
    lost: terms.filter(term => term.is_in(before) and not term.is_in(after)),
  }
}
