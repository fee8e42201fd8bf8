// A way to divide a shelf by tags, and the counts that it promises.
import ./apps { App }
import ./categories { Id }
import ./outline { Change, Outline }
import ./shelving { count_on }

// Each tag becomes a new last child of `shelf`, and `counts` says how many apps each one will get.
// Only `Split.new` can make one, so the counts are never anyone's estimate.
pub type Split {
  pub readonly shelf: Id,
  pub readonly tags: List<Text>,
  pub readonly counts: List<Int>,
  pub readonly staying: Int,
}
  claim @counts.size == @tags.size
  claim @staying >= 0 and every count in @counts { count >= 0 }

pub fn Split.new(outline: Outline, apps: [App], shelf: Id, tags: [Text]) -> Split {
  parts = parts_taken(outline, apps, shelf, tags)
  counts = List.filled_by(tags.size, part => count_taken(parts, part))
  Split { shelf, tags, counts, staying: count_taken(parts, none) }
}

pub fn Split.change(self) -> Change { :split(@shelf, @tags) }

// The sizes of the new shelves, and then of the old one.
pub fn Split.sizes(self) -> List<Int> { @counts + [@staying] }

pub fn Split.largest(self) -> Int {
  claim result >= @staying and every count in @counts { result >= count }
  claim result == @staying or @counts.has(result)

  @sizes().max() else 0
}

// The smallest shelf as a percentage of the largest, rounded down, so 100 is perfectly even.
pub fn Split.evenness(self) -> Int {
  spec smallest = min(@staying, @counts.min() else @staying)
  claim 0 <= result <= 100
  claim @largest() == 0 or result * @largest() <= 100 * smallest < (result + 1) * @largest()

  if @largest() == 0 { 100 } else { 100 * (@sizes().min() else 0) / @largest() }
}

// For each app on the shelf, the new category that takes it, if any does.
fn parts_taken(outline: Outline, apps: [App], shelf: Id, tags: [Text]) -> List<Size?> {
  apps.filter(app => outline.home_of(app) == shelf).map(app => part_for(outline, app, tags))
}

fn part_for(outline: Outline, app: App, tags: [Text]) -> Size? {
  if outline.is_pinned(app) { none } else { app.first_tag_among(tags) }
}

fn count_taken(parts: [Size?], part: Size?) -> Int { parts.count(taken => taken == part) }

// A split can be counted from the shelf's own apps, which is quicker.
pub proof fn only_residents_count(outline: Outline, apps: [App], shelf: Id, tags: [Text]) {
  spec residents = apps.filter(app => outline.home_of(app) == shelf)
  claim Split(outline, residents, shelf, tags) == Split(outline, apps, shelf, tags)

  filter_all(residents, app => outline.home_of(app) == shelf)
}

// Accepting a split gives exactly the counts that it promised, and moves no app from any other
// shelf. It says nothing if accepting it runs out of memory.
pub proof fn promise_is_kept(outline: Outline, apps: [App], shelf: Id, tags: [Text]) {
  require outline.tree.has(shelf)

  spec split = Split(outline, apps, shelf, tags)

  require outline.after(split.change()) returns _

  spec accepted = outline.after(split.change())
  claim accepted is some(next) and count_on(next, apps, shelf) == split.staying
  claim accepted is some(next) and every part, count in split.counts {
    count_on(next, apps, outline.tree.next_id + part) == count
  }

  claim accepted is some(next) and every app in apps {
    outline.home_of(app) == shelf or next.home_of(app) == outline.home_of(app)
  }

  next = accepted else return
  parts = parts_taken(outline, apps, shelf, tags)
  part_fills(outline, next, apps, shelf, tags, none, shelf)
  prove every part in 0..tags.size {
    count_on(next, apps, outline.tree.next_id + part) == count_taken(parts, part)
  } by {
    part_fills(outline, next, apps, shelf, tags, part, outline.tree.next_id + part)
  }
}

// If the apps that end up on `target` are those that a part takes, the two counts agree.
proof fn part_fills(
  outline: Outline,
  next: Outline,
  apps: [App],
  shelf: Id,
  tags: [Text],
  part: Size?,
  target: Int,
) {
  require every app in apps {
    (next.home_of(app) == target)
      == (outline.home_of(app) == shelf and part_for(outline, app, tags) == part)
  }

  claim count_on(next, apps, target) == count_taken(parts_taken(outline, apps, shelf, tags), part)

  if not apps.is_empty() {
    part_fills(outline, next, apps[..apps.size - 1], shelf, tags, part, target)
  }
}
