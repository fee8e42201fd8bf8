import ../testing/sketches { AppSketch, CategorySketch, apps_from, tagged, tree_from }

test "a reason names the terms that decided" {
  condition = Condition {
    all_of: [:tag("a")],
    any_of: [:tag("b"), :tag("c")],
    none_of: [:tag("d")],
  }

  expect reason(condition, tagged("a c")) == "has #a and #c and no #d"
  expect reason(condition, tagged("c")) == "lacks #a"
  expect reason(condition, tagged("a")) == "has no #b or #c"
  expect reason(condition, tagged("a b d")) == "is ruled out by #d"
}

test "a reason leaves out the terms that didn't decide" {
  condition = Condition {
    all_of: [:tag("a"), :tag("b"), :tag("c")],
    none_of: [:tag("d"), :tag("e")],
  }

  expect reason(condition, tagged("b d")) == "lacks #a and #c"
  expect reason(condition, tagged("a b c e")) == "is ruled out by #e"
  expect reason(Condition {}, tagged("a")) == "needs nothing to get in"
}

test "an explanation agrees with the conditions, and ends at the app's destination" (
  categories: [CategorySketch],
  sketches: [AppSketch],
) {
  built = tree_from(categories)
  for app in apps_from(sketches) {
    levels = explain(built, app)
    expect levels.last()?.parent == built.destination(app)
    for step in levels {
      children = built.children(step.parent)
      first = children.find_where(child => child.condition.accepts(app)) else children.size
      accepting = children.filter(child => child.condition.accepts(app)).map(child => child.id)
      expect step.refusals.map(it => it.id) == children[..first].map(child => child.id)
      expect step.taker?.id == accepting.first()
      expect step.too_late.map(it => it.id) == accepting[min(1, accepting.size)..]
      for verdict in step.refusals + step.too_late + [step.taker].filter_map(it => it) {
        expect built.get(verdict.id).map(it => reason(it.condition, app)) == verdict.reason
      }
    }
  }
}
