// Helpers for tests. A sketch is a small value that a test can generate, and that stands for an app
// or a category. There are only four tags, so that conditions often overlap.
import ../rules/apps { App }
import ../rules/categories { Id, root }
import ../rules/conditions { Condition }
import ../rules/outline { Change, Outline }
import ../rules/tree { Tree }
import ./outlines { changed }

pub type Letter = a | b | c | d
pub data AppSketch { a: Bool, b: Bool, c: Bool, d: Bool }

// One that `is_nested` goes inside the one before it, so that deep trees are common.
pub data CategorySketch {
  parent: u8,
  is_nested: Bool,
  needs: Letter?,
  either: (Letter, Letter)?,
  bars: Letter?,
}

pub fn apps_from(sketches: [AppSketch]) -> List<App> {
  var apps = List<App>()
  for number, sketch in sketches {
    flags = [sketch.a, sketch.b, sketch.c, sketch.d]
    tags = Letter.all.filter(letter => flags[Int(letter)]).map(letter => "{letter.name}")
    apps.push(App("{number}", "App {number}", "", tags))
  }

  apps
}

// An app for each set of the tags, so that some app reaches every category that can be reached.
pub const every_sketch = List.filled_by(16, n => AppSketch {
  a: n % 2 == 1,
  b: n / 2 % 2 == 1,
  c: n / 4 % 2 == 1,
  d: n >= 8,
})

pub fn condition_from(sketch: CategorySketch) -> Condition {
  var condition = Condition {}
  if sketch.needs is some(letter) { condition.all_of.push(:tag(letter.name)) }
  if sketch.either is some((one, other)) { condition.any_of = [:tag(one.name), :tag(other.name)] }
  if sketch.bars is some(letter) { condition.none_of.push(:tag(letter.name)) }
  condition
}

pub fn tree_from(sketches: [CategorySketch]) -> Tree {
  var built = Tree()
  for sketch in sketches {
    parent = if sketch.is_nested { built.next_id - 1 } else { Int(sketch.parent) % built.next_id }
    built.add(parent, "C{built.next_id}", condition_from(sketch))
  }

  built
}

// Each pin is an app's number and a shelf.
pub fn outline_from(sketches: [CategorySketch], pins: [(u8, u8)]) -> Outline {
  tree = tree_from(sketches)
  changed(Outline(tree), pins.map(((app, shelf)) => Change.pin("{app}", Int(shelf) % tree.next_id)))
}

// An app whose name and id are its tags, as in `tagged("game chess")`.
pub fn tagged(tags: Str) -> App { App(tags, tags, "", tags.words().map(word => "{word}")) }

// Each row is a parent and a tag, which is also the category's name. The ids count from 1.
pub fn tree_of(rows: [(Id, Str)]) -> Tree {
  var built = Tree()
  for (parent, tag) in rows { built.add(parent, tag, Condition.tagged(tag)) }
  built
}

// The descent as the spec words it, a level at a time.
pub fn slow_route(within: Tree, app: App, from: Id = root) -> List<Id> {
  for child in within.children(from) {
    if child.condition.accepts(app) { return [from] + slow_route(within, app, from: child.id) }
  }

  [from]
}
