// Searches for tags that divide a shelf evenly, and starve no category. The search only chooses
// tags. The counts that people see come from `Split.new`, so a mistake here could give a poor
// split, but not a false promise.
import ./apps { App }
import ./categories { Id }
import ./findings { starves }
import ./outline { Outline }
import ./proofs/list_facts { counts_agree, filter_twice }
import ./splits { Split, only_residents_count }
import ./starved_splits { goes_to, starving_is_foreseen, would_get, would_starve, would_want }

part proofs/suggestions

const most_suggestions = 3
const most_new_shelves = 12

// How many unfinished choices of tags the search keeps at each step.
const beam_width = 4

// Some tags in order, the positions of the apps that they leave, and how far their shelves are from
// the ideal size, as a sum of squares.
data Attempt { tags: List<Text> = [], left: List<Size>, error: F64 = 0.0 }

spec fn Attempt.is_within(self, movable: [List<Text>]) -> Bool {
  (every tag in @tags { is_on_any(movable, tag) }) and every at in @left { at < movable.size }
}

// For each tag, how many apps a new child of the shelf would want if it asked for that tag. They
// include those that its earlier siblings take.
data Demand { by_tag: Map<Text, Int> }

fn Demand.of(self, tag: Text) -> Int { @by_tag.get(tag) else 0 }

// A tag divides a shelf if it would take some app from it, and some app there lacks it.
pub spec fn divides(tag: Text, outline: Outline, apps: [App], shelf: Id) -> Bool {
  (any app in apps {
    outline.home_of(app) == shelf and not outline.is_pinned(app) and app.tags.has(tag)
  }) and any app in apps { outline.home_of(app) == shelf and not app.tags.has(tag) }
}

// Splits that bring every shelf within the limit come first, and then the most even.
pub spec fn is_no_worse(split: Split, other: Split, limit: Int) -> Bool {
  if (split.largest() <= limit) == (other.largest() <= limit) {
    split.evenness() >= other.evenness()
  } else {
    split.largest() <= limit
  }
}

// The best ways to split a shelf without the `skipped` tags.
pub fn suggest(outline: Outline, apps: [App], shelf: Id, skipped: [Text] = []) -> List<Split> {
  claim every split in result { split == Split(outline, apps, shelf, split.tags) }
  claim result.size <= 3 and every split in result { 1 <= split.tags.size <= 12 }
  claim every at in 1..result.size { is_no_worse(result[at - 1], result[at], outline.shelf_limit) }

  // Only tags that divide the shelf are used, and none is put where it would be starved.
  claim every split in result {
    every tag in split.tags { divides(tag, outline, apps, shelf) and not skipped.has(tag) }
  }

  claim every split in result {
    every part, tag in split.tags {
      not would_starve(tag, split.tags[..part], outline, apps, shelf)
    }
  }

  // If any tag would do by itself, something is suggested.
  claim every tag: Text {
    if divides(tag, outline, apps, shelf)
        and not skipped.has(tag)
        and not would_starve(tag, [], outline, apps, shelf) {
      not result.is_empty()
    }
  }

  residents = apps.filter(app => outline.home_of(app) == shelf)
  movable = usable_tags(outline, residents, skipped)
  prove every tag: Text {
    is_on_any(movable, tag) == (divides(tag, outline, apps, shelf) and not skipped.has(tag))
  }

  demand = demand_at(outline, apps, shelf)
  var found = List<Split>()
  for tag_count in 1..most_new_shelves + 1 {
    invariant every split in found { split == Split(outline, apps, shelf, split.tags) }
    invariant every split in found { 1 <= split.tags.size <= 12 }
    invariant every split in found {
      every tag in split.tags { is_on_any(movable, tag) }
    }

    invariant every split in found { demand.is_met(split.tags, movable) }
    invariant every tag: Text {
      if tag_count > 1 and will_do(tag, movable, demand, residents.size) { not found.is_empty() }
    }

    tags = most_even_tags(movable, demand, residents.size, tag_count) else continue
    proof only_residents_count(outline, apps, shelf, tags)
    found.push(Split(outline, residents, shelf, tags))
  }

  prove every split in found {
    every part, tag in split.tags {
      not would_starve(tag, split.tags[..part], outline, apps, shelf)
    }
  } by {
    shares_agree(tag, split.tags[..part], outline, apps, shelf, movable)
  }

  prove every tag: Text {
    if is_on_any(movable, tag) and not would_starve(tag, [], outline, apps, shelf) {
      will_do(tag, movable, demand, residents.size)
    }
  } by {
    if is_on_any(movable, tag) { shares_agree(tag, [], outline, apps, shelf, movable) }
    count_same(movable, own => goes_to(tag, [], own), own => own.has(tag))
  }

  best_of(found, outline.shelf_limit)
}

// Whether any tag but the `skipped` divides a shelf. If one does and nothing is suggested, it's
// because each would be starved.
pub fn is_divisible(outline: Outline, apps: [App], shelf: Id, skipped: [Text] = []) -> Bool {
  claim result == any tag: Text { divides(tag, outline, apps, shelf) and not skipped.has(tag) }

  residents = apps.filter(app => outline.home_of(app) == shelf)
  movable = usable_tags(outline, residents, skipped)

  prove every tags in movable { tags.is_empty() or is_on_any(movable, tags[0]) }
  movable.any(tags => not tags.is_empty())
}

// Whatever is starved after a suggestion is accepted was already there, and already starved.
pub proof fn advice_starves_nothing(
  outline: Outline,
  apps: [App],
  shelf: Id,
  skipped: [Text],
  split: Split,
) {
  require outline.tree.has(shelf)
  require suggest(outline, apps, shelf, skipped: skipped) returns _
  require suggest(outline, apps, shelf, skipped: skipped).has(split)
  require outline.after(split.change()) returns _
  claim outline.after(split.change()) is some(next) and every category in next.tree.categories {
    starves(category, next, apps)
      == (outline.tree.categories.has(category) and starves(category, outline, apps))
  }

  next = outline.after(split.change()) else return
  starving_is_foreseen(outline, next, apps, shelf, split.tags)
}

spec fn is_on_any(movable: [List<Text>], tag: Text) -> Bool {
  any tags in movable { tags.has(tag) }
}

// For each app that isn't pinned, the tags that a split may use. One that every app here has would
// only set the pinned ones apart.
fn usable_tags(outline: Outline, residents: [App], skipped: [Text]) -> List<List<Text>> {
  claim result.size <= residents.size and is_movable_of(outline, residents, result)
  claim every tags in result { tags.all_distinct(tag => tag) }
  claim every tag: Text {
    is_on_any(result, tag)
      == (not skipped.has(tag)
        and (any app in residents { not outline.is_pinned(app) and app.tags.has(tag) })
        and any app in residents { not app.tags.has(tag) })
  }

  claim every tag: Text {
    result.count(tags => tags.has(tag)) < residents.size or residents.is_empty()
  }

  shared = (residents.first()?.tags else []).filter(tag => residents.all(app => app.tags.has(tag)))
  var movable = List<List<Text>>()
  for at, app in residents {
    invariant every tag: Text {
      movable.count(tags => tags.has(tag))
        == if skipped.has(tag) or shared.has(tag) {
          0
        } else {
          residents[..at].count(it => not outline.is_pinned(it) and it.tags.has(tag))
        }
    }

    invariant movable == residents[..at]
      .filter(it => not outline.is_pinned(it))
      .map(it => it.tags.filter(tag => not skipped.has(tag) and not shared.has(tag)))

    if outline.is_pinned(app) { continue }
    movable.push(app.tags.filter(tag => not skipped.has(tag) and not shared.has(tag)))
  }

  movable
}

fn demand_at(outline: Outline, apps: [App], shelf: Id) -> Demand {
  claim every tag: Text { result.of(tag) == would_want(tag, outline, apps, shelf) }

  var by_tag = Map<Text, Int>()
  for done, app in apps {
    invariant every tag: Text {
      (by_tag.get(tag) else 0) == would_want(tag, outline, apps[..done], shelf)
    }

    if outline.is_pinned(app) or not outline.tree.route(app).has(shelf) { continue }
    tally(edit by_tag, app.tags)
  }

  Demand { by_tag }
}

// One that isn't half as even as the best is left out.
fn best_of(take splits: List<Split>, limit: Int) -> List<Split> {
  claim result.size <= 3 and result.is_empty() == (old splits).is_empty()
  claim every split in result { (old splits).has(split) }
  claim every at in 1..result.size { is_no_worse(result[at - 1], result[at], limit) }
  claim every split in old splits { is_no_worse(result[0], split, limit) }

  splits.sort_by(split => (split.largest() > limit, -split.evenness()))
  spec ranked = splits
  prove every split in ranked { is_no_worse(ranked[0], split, limit) }
  best = splits.first()?.evenness() else 0
  splits.retain(split => 2 * split.evenness() >= best)
  prove ranked.is_empty() or identical(splits[0], ranked[0])
  splits.truncate(most_suggestions)
  splits
}

// `movable` has the tags of each app that isn't pinned, and `total` counts the pinned ones too.
fn most_even_tags(
  movable: [List<Text>],
  demand: Demand,
  total: Int,
  tag_count: Int,
) -> List<Text>? {
  proved require every tags in movable { tags.all_distinct(tag => tag) }
  proved require tag_count >= 1 and total >= movable.size
  claim if result is some(tags) {
    tags.size == tag_count
      and demand.is_met(tags, movable)
      and every tag in tags { is_on_any(movable, tag) }
  }

  claim every tag: Text {
    if tag_count == 1 and will_do(tag, movable, demand, total) { result is not none }
  }

  ideal = F64(total) / F64(tag_count + 1)
  pinned = total - movable.size
  var attempts: List<Attempt> = [Attempt { left: List.filled_by(movable.size, at => at) }]
  spec start = attempts[0]

  for step in 0..tag_count {
    invariant every attempt in attempts { attempt.tags.size == step and attempt.is_within(movable) }
    invariant every attempt in attempts { attempt.is_sound(movable, demand) }
    invariant step > 0 or attempts.size == 1 and identical(attempts[0], start)
    invariant every tag: Text {
      if step == 1 and will_do(tag, movable, demand, total) { not attempts.is_empty() }
    }

    var longer = List<Attempt>()
    for done, attempt in attempts {
      invariant every it in longer { it.tags.size == step + 1 and it.is_within(movable) }
      invariant every it in longer { it.is_sound(movable, demand) }
      invariant every tag: Text {
        if step == 0 and done > 0 and will_do(tag, movable, demand, total) { not longer.is_empty() }
      }

      longer.append(extend(attempt, movable, demand, pinned, ideal))
    }

    shelves_to_come = tag_count - step
    attempts = longer
    attempts.sort_by(attempt => {
      attempt.error + least_error(attempt.left.size + pinned, shelves_to_come, ideal)
    })

    attempts.truncate(beam_width)
  }

  attempts.first()?.tags
}

// The attempt with each of the tags whose shelves would be nearest to the ideal size.
fn extend(
  attempt: Attempt,
  movable: [List<Text>],
  demand: Demand,
  pinned: Int,
  ideal: F64,
) -> List<Attempt> {
  proved require every tags in movable { tags.all_distinct(tag => tag) }
  proved require attempt.is_within(movable) and attempt.is_sound(movable, demand)
  claim every it in result { it.is_sound(movable, demand) }
  claim every it in result {
    it.tags.size == attempt.tags.size + 1 and it.is_within(movable)
  }

  claim every tag: Text {
    count = attempt.left.count(at => movable[at].has(tag))
    if 0 < count < attempt.left.size + pinned and 2 * count >= demand.of(tag) {
      not result.is_empty()
    }
  }

  counts = count_tags(movable, attempt.left)

  // A tag that takes every app only renames the shelf. Later tags can't change what this one gets,
  // so it's already known whether it would be starved.
  var choices = counts.map((tag, count) => (least_error(count, 1, ideal), tag, count))
  choices.retain(
    ((_, tag, count)) => count < attempt.left.size + pinned and 2 * count >= demand.of(tag)
  )
  choices.sort_by(((error, tag, _)) => (error, tag[..]))
  choices.truncate(beam_width)
  prove every (_, tag, count) in choices {
    is_on_any(movable, tag)
      and count == attempt.left.count(at => movable[at].has(tag))
      and 2 * count >= demand.of(tag)
  }

  longer = choices.map(((error, tag, _)) => Attempt {
    tags: attempt.tags + [tag],
    left: attempt.left.filter(at => not movable[at].has(tag)),
    error: attempt.error + error,
  })

  prove every rank, it in longer { it.is_sound(movable, demand) } by {
    one_more_tag(choices[rank].1, attempt, it, movable, demand)
  }

  longer
}

// How many of the apps at these positions have each tag.
fn count_tags(movable: [List<Text>], positions: [Size]) -> Map<Text, Int> {
  proved require every tags in movable { tags.all_distinct(tag => tag) }
  proved require every at in positions { at < movable.size }
  claim every tag, _ in result { is_on_any(movable, tag) }
  claim every tag: Text {
    (result.get(tag) else 0) == positions.count(at => movable[at].has(tag))
  }

  var counts = Map<Text, Int>()
  for position in positions { tally(edit counts, movable[position]) }

  counts
}

fn tally(edit counts: Map<Text, Int>, tags: [Text]) {
  proved require tags.all_distinct(tag => tag)
  claim every tag, _ in counts { (old counts).has(tag) or tags.has(tag) }
  claim every tag: Text {
    (counts.get(tag) else 0) == ((old counts).get(tag) else 0) + Int(tags.has(tag))
  }

  for seen, tag in tags {
    invariant every other, _ in counts { (old counts).has(other) or tags.has(other) }
    invariant every other: Text {
      (counts.get(other) else 0) == ((old counts).get(other) else 0) + Int(tags[..seen].has(other))
    }

    counts.get_or_insert(tag, 0) += 1
  }
}

// The error of sharing these apps equally among some shelves, which no real tags can beat.
fn least_error(app_count: Int, shelf_count: Int, ideal: F64) -> F64 {
  gap = F64(app_count) / F64(shelf_count) - ideal
  F64(shelf_count) * gap * gap
}
