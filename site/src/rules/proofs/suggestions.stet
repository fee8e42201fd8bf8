// Why the counts that the search works with are those that decide whether a category is starved.
part of suggestions

spec fn share_of(tag: Text, earlier: [Text], movable: [List<Text>]) -> Int {
  movable.count(own => goes_to(tag, earlier, own))
}

// Each of these tags gets at least half of the apps that it wants.
spec fn Demand.is_met(self, tags: [Text], movable: [List<Text>]) -> Bool {
  every part, tag in tags { 2 * share_of(tag, tags[..part], movable) >= @of(tag) }
}

spec fn has_at(movable: [List<Text>], at: Int, tag: Text) -> Bool {
  0 <= at < movable.size and movable[at].has(tag)
}

spec fn is_left(at: Int, tags: [Text], movable: [List<Text>]) -> Bool {
  every tag in tags { not has_at(movable, at, tag) }
}

// It has lost track of no app, and starves none of its tags.
spec fn Attempt.is_sound(self, movable: [List<Text>], demand: Demand) -> Bool {
  @left == range_list(0, movable.size).filter(at => is_left(at, @tags, movable))
    and demand.is_met(@tags, movable)
}

// Whether this tag alone would make a split.
spec fn will_do(tag: Text, movable: [List<Text>], demand: Demand, total: Int) -> Bool {
  count = movable.count(tags => tags.has(tag))
  0 < count < total and 2 * count >= demand.of(tag)
}

// The apps that aren't pinned, in order, each with its own tags, less some that none of them keeps.
spec fn is_movable_of(outline: Outline, residents: [App], movable: [List<Text>]) -> Bool {
  free = residents.filter(app => not outline.is_pinned(app))
  movable.size == free.size and every at, own in movable {
    every tag: Text {
      own.has(tag) == (free[at].tags.has(tag) and is_on_any(movable, tag))
    }
  }
}

proof fn shares_agree(
  tag: Text,
  earlier: [Text],
  outline: Outline,
  apps: [App],
  shelf: Id,
  movable: [List<Text>],
) {
  spec residents = apps.filter(app => outline.home_of(app) == shelf)

  require is_movable_of(outline, residents, movable)
  require is_on_any(movable, tag), every other in earlier { is_on_any(movable, other) }

  claim share_of(tag, earlier, movable) == would_get(tag, earlier, outline, apps, shelf)

  free = residents.filter(app => not outline.is_pinned(app))
  counts_agree(
    movable,
    free,
    own => goes_to(tag, earlier, own),
    app => goes_to(tag, earlier, app.tags),
  )
}

proof fn one_more_tag(
  tag: Text,
  attempt: Attempt,
  longer: Attempt,
  movable: [List<Text>],
  demand: Demand,
) {
  require attempt.is_within(movable), attempt.is_sound(movable, demand)
  require 2 * attempt.left.count(at => movable[at].has(tag)) >= demand.of(tag)
  require longer.tags == attempt.tags + [tag]
  require longer.left == attempt.left.filter(at => not movable[at].has(tag))
  claim longer.is_sound(movable, demand)

  everyone = range_list(0, movable.size)
  left = everyone.filter(at => is_left(at, attempt.tags, movable))
  prove attempt.left.count(at => movable[at].has(tag)) == left.count(at => has_at(movable, at, tag))
  counts_agree(
    everyone,
    movable,
    at => is_left(at, attempt.tags, movable) and has_at(movable, at, tag),
    own => goes_to(tag, attempt.tags, own),
  )
  prove left.count(at => has_at(movable, at, tag)) == share_of(tag, attempt.tags, movable)
  prove every part in 0..=attempt.tags.size { identical(longer.tags[..part], attempt.tags[..part]) }
  prove demand.is_met(longer.tags, movable)
  filter_twice(
    everyone,
    at => is_left(at, attempt.tags, movable),
    at => not has_at(movable, at, tag),
    at => is_left(at, longer.tags, movable),
  )
  same_are_left(tag, attempt.left, left, movable)
}

proof fn same_are_left(tag: Text, positions: [Size], same: [Int], movable: [List<Text>]) {
  require positions == same, every at in positions { at < movable.size }
  claim positions.filter(at => not movable[at].has(tag))
    == same.filter(at => not has_at(movable, at, tag))

  if not same.is_empty() {
    same_are_left(tag, positions[..positions.size - 1], same[..same.size - 1], movable)
  }
}
