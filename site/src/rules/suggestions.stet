// Searches for tags that divide a shelf evenly. The search only chooses tags. The counts that
// people see come from `Split.new`, so a mistake here could give a poor split, but not a false
// promise.
import ./apps { App }
import ./categories { Id }
import ./outline { Outline }
import ./splits { Split }

const most_suggestions = 3
const most_new_shelves = 12

// How many unfinished choices of tags the search keeps at each step.
const beam_width = 4

// Some tags in order, the positions of the apps that they leave, and how far their shelves are from
// the ideal size, as a sum of squares.
data Attempt { tags: List<Text> = [], left: List<Size>, error: F64 = 0.0 }

// The best ways to split a shelf without the `skipped` tags. Those that bring every shelf within
// the limit come first, and then the most even. One that isn't half as even as the best is left
// out.
pub fn suggest(outline: Outline, apps: [App], shelf: Id, skipped: [Text] = []) -> List<Split> {
  claim every split in result { split == Split(outline, apps, shelf, split.tags) }

  residents = apps.filter(app => outline.home_of(app) == shelf)

  // A tag that every app here has would only set the pinned ones apart.
  shared = (residents.first()?.tags else []).filter(tag => residents.all(app => app.tags.has(tag)))
  movable = residents
    .filter(app => not outline.is_pinned(app))
    .map(app => app.tags.filter(tag => not skipped.has(tag) and not shared.has(tag)))

  var found = List<Split>()
  for tag_count in 1..=most_new_shelves {
    tags = most_even_tags(movable, residents.size, tag_count) else continue
    found.push(Split(outline, residents, shelf, tags))
  }

  found.sort_by(split => (split.largest() > outline.shelf_limit, -split.evenness()))
  best = found.first()?.evenness() else 0
  found.retain(split => 2 * split.evenness() >= best)
  found.truncate(most_suggestions)

  // The ranking only needed the shelf's own apps, but a promise is about the whole catalog.
  found.map(split => Split(outline, apps, shelf, split.tags))
}

// `movable` has the tags of each app that isn't pinned, and `total` counts the pinned ones too.
fn most_even_tags(movable: [List<Text>], total: Int, tag_count: Int) -> List<Text>? {
  ideal = F64(total) / F64(tag_count + 1)
  pinned = total - movable.size
  var attempts: List<Attempt> = [Attempt { left: List.filled_by(movable.size, at => at) }]
  for step in 0..tag_count {
    shelves_to_come = tag_count - step
    attempts = attempts.flat_map(attempt => extend(attempt, movable, pinned, ideal))
    attempts.sort_by(attempt => {
      attempt.error + least_error(attempt.left.size + pinned, shelves_to_come, ideal)
    })

    attempts.truncate(beam_width)
  }

  attempts.first()?.tags
}

// The attempt with each of the tags whose shelves would be nearest to the ideal size.
fn extend(attempt: Attempt, movable: [List<Text>], pinned: Int, ideal: F64) -> List<Attempt> {
  var counts = Map<Text, Int>()
  for at in attempt.left {
    for tag in movable[at] { counts.get_or_insert(tag, 0) += 1 }
  }

  // A tag that takes every app only renames the shelf.
  var choices = counts.map((tag, count) => (least_error(count, 1, ideal), tag, count))
  choices.retain(((_, _, count)) => count < attempt.left.size + pinned)
  choices.sort_by(((error, tag, _)) => (error, tag[..]))
  choices.truncate(beam_width)
  choices.map(((error, tag, _)) => Attempt {
    tags: attempt.tags + [tag],
    left: attempt.left.filter(at => not movable[at].has(tag)),
    error: attempt.error + error,
  })
}

// The error of sharing these apps equally among some shelves, which no real tags can beat.
fn least_error(app_count: Int, shelf_count: Int, ideal: F64) -> F64 {
  gap = F64(app_count) / F64(shelf_count) - ideal
  F64(shelf_count) * gap * gap
}
