import ../testing/catalogs/for_updates { last_week, this_week, weekly_outline }
import ../testing/sketches {
  AppSketch, CategorySketch, apps_from, every_sketch, slow_route, tree_from,
}
import ./catalog_files { read_apps }
import ./conditions { Condition }

test "each app of either week is new, gone, moved, edited or unchanged" {
  lost_chess = Turn { category: 2, now_accepts: false, gained: [], lost: [:word("chess")] }
  gained_game = Turn { category: 1, now_accepts: true, gained: [:tag("game")], lost: [] }
  expect compare(weekly_outline(), read_apps(last_week), read_apps(this_week)).values() == [
    Report { name: "Alder", home: 2, fate: :moved(1, lost_chess) },
    Report { name: "Birch", home: 1, fate: :unchanged },
    Report { name: "Cedar", home: 3, fate: :moved(1, gained_game) },
    Report { name: "Dogwood", home: 3, fate: :edited(Edits { tags: true }) },
    Report { name: "Fir", home: 1, fate: :unchanged },
    Report { name: "Hazel", home: 0, fate: :arrived },
    Report { name: "Ivy", home: 3, fate: :arrived },
    Report { name: "Elm", home: 1, fate: :gone },
    Report { name: "Gum", home: 0, fate: :gone },
  ]
}

fn fate_of(after: App, outline: Outline = weekly_outline()) -> Fate {
  compare(outline, [App("a", "Alder", "Play go", ["game", "free"])], [after])["a"].fate
}

test "an edit says which parts differ, and the tags' order and case don't count" {
  tags: List<Text> = ["Free", "game"]
  expect fate_of(App("a", "Alder", "Play go", tags)) == :unchanged
  expect fate_of(App("a", "ALDER", "Play go", tags)) == :edited(Edits { name: true })
  expect fate_of(App("a", "Alder", "Play go!", tags)) == :edited(Edits { description: true })
  expect fate_of(App("a", "Alder", "Play go", ["game"])) == :edited(Edits { tags: true })
  expect fate_of(App("a", "Alder", "Play go", tags + ["ads"])) == :edited(Edits { tags: true })
}

test "a turn has each term that changed once, whichever list of the condition it's in" {
  picky = Condition {
    all_of: [:tag("game")],
    any_of: [:word("go"), :word("go"), :word("shogi")],
    none_of: [:tag("ads")],
  }

  outline = weekly_outline([:redefine(1, "Games", picky)])
  expect fate_of(App("a", "Alder", "Play shogi", ["game", "ads"]), outline: outline)
    == :moved(0, Turn {
      category: 1,
      now_accepts: false,
      gained: [:word("shogi"), :tag("ads")],
      lost: [:word("go")],
    })
}

// Each category that the app is tried against, in order.
fn tried(tree: Tree, app: App) -> List<Category> {
  slow_route(tree, app).flat_map(parent => {
    children = tree.children(parent)
    refusals = children.find_where(it => it.condition.accepts(app)) else children.size
    List.filled_by(min(refusals + 1, children.size), at => children[at])
  })
}

test "a move is put down to the first category on the app's way whose answer changed" (
  sketches: [CategorySketch],
  changed: AppSketch,
) {
  tree = tree_from(sketches)
  (current, opened) = (apps_from(every_sketch), apps_from(List.filled(16, changed)))
  reports = compare(Outline(tree), current, opened)
  for at, before in current {
    after = opened[at]
    (from, to) = (slow_route(tree, before).last(), slow_route(tree, after).last())
    expect reports[before.id].home == from
      and (reports[before.id].fate is :moved(_, _)) == (from != to)
    :moved(next_home, turn) = reports[before.id].fate else continue
    first = tried(tree, before)
      .first_where(it => it.condition.accepts(before) != it.condition.accepts(after))
    expect next_home == to and turn.category == first?.id
    expect not (turn.gained + turn.lost).is_empty()
  }
}
