// How the page names and colors a shelf.
import unicode
import ./categories { Id, root }
import ./tree { Tree }

// The apps that stay at the root are the unsorted ones.
const unsorted = "Unsorted"

// A shelf's name as an app's home. It's given in full if another shelf has the same one.
pub fn shelf_name(tree: Tree, shelf: Id) -> Text {
  claim never panics

  name = short_name(tree, shelf)
  is_shared =
    name == root_name(tree) or tree.categories.any(it => it.id != shelf and label(it.name) == name)
  if is_shared { full_name(tree, shelf) } else { name }
}

// A panel may still be about a category that another tab has deleted.
pub fn short_name(tree: Tree, shelf: Id) -> Text {
  if shelf == root { return root_name(tree) }
  label(tree.get(shelf)?.name else "a missing category")
}

pub fn root_name(tree: Tree) -> Text {
  if takes_root_name(tree) { "{unsorted} (no category)" } else { unsorted }
}

// A lower category can be told from the root by its full name, but a top one can't.
pub fn takes_root_name(tree: Tree) -> Bool {
  tree.categories.any(it => it.parent == root and label(it.name) == unsorted)
}

// A new category is previewed before it has a name, and a file can give it one that can't be seen.
fn label(name: Str) -> Str {
  is_unseen = name.chars.all(c => c.is_space() or unicode.is_default_ignorable(c))
  if is_unseen { "Unnamed" } else { unicode.trim(name) }
}

// A shelf's name together with everything under it.
pub fn branch_name(tree: Tree, top: Id) -> Text { label(tree.get(top)?.name else "All apps") }

// The categories from the top of the outline down to this one. It's empty for the root.
pub fn lineage(tree: Tree, shelf: Id) -> List<Id> {
  var ids = List<Id>(), here = shelf
  while tree.get(here) is some(category) {
    ids.push(here)
    here = category.parent
  }

  ids.reversed()
}

// Such as "Games › Puzzles", which tells apart two categories of the same name.
pub fn full_name(tree: Tree, shelf: Id) -> Text {
  claim never panics

  if shelf == root { return root_name(tree) }
  lineage(tree, shelf).map(id => short_name(tree, id)).join(" › ")
}

// Every shelf in the order that an outline is read, with each category's children right after it.
pub fn reading_order(tree: Tree) -> List<Id> {
  var ordered = List<Id>(), waiting: List<Id> = [root]
  while waiting.pop() is some(id) {
    ordered.push(id)
    waiting.append(tree.children(id).map(child => child.id).reversed())
  }

  ordered
}

// All the shelves of a top category share a hue, which comes from its id so that reordering doesn't
// change it. Wide steps round the circle keep neighbors apart. The root has no hue.
pub fn hue_of(tree: Tree, shelf: Id) -> Int? {
  top = try lineage(tree, shelf).first()
  (top % 360 * 146 + 115) % 360
}
