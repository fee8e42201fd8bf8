// How the page names and colors a shelf. Which name to use depends on what's around it.
//
//   Name         For                                    A lower category   The root
//   short_name   a label whose place is plain to see    Puzzles            Unsorted
//   full_name    a list of shelves, or a download       Games › Puzzles    Unsorted
//   shelf_name   a sentence: the shorter that's clear   either             Unsorted
//   branch_name  a shelf with everything under it       Puzzles            All apps
//
// A preview is about two trees at once, so it has `label_in_preview`.
import unicode
import ./categories { Id, root }
import ./tree { Tree }

// A panel may still be about a category that another tab has deleted.
pub fn short_name(tree: Tree, shelf: Id) -> Text {
  if shelf == root { return root_name(takes_root_name(tree)) }
  visible(tree.get(shelf)?.name else "a missing category")
}

pub fn full_name(tree: Tree, shelf: Id) -> Text {
  claim never panics

  if shelf == root { return short_name(tree, root) }
  tree.lineage(shelf).map(id => short_name(tree, id)).join(" › ")
}

// It's the short name, unless another shelf has the same one.
pub fn shelf_name(tree: Tree, shelf: Id) -> Text {
  claim never panics

  name = short_name(tree, shelf)
  is_shared = name == short_name(tree, root)
    or tree.categories.any(it => it.id != shelf and visible(it.name) == name)
  if is_shared { full_name(tree, shelf) } else { name }
}

pub fn branch_name(tree: Tree, top: Id) -> Text { visible(tree.get(top)?.name else "All apps") }

// A shelf's name, and its full name for a tooltip.
pub data Label { name: Text, tip: Text }

// A shelf of the tree before a change or of the one after it, where `other` is the opposite one.
// The root is in both, so it has to be told from a top category that has its name in either.
pub fn label_in_preview(tree: Tree, shelf: Id, other: Tree) -> Label {
  if shelf != root {
    return Label { name: shelf_name(tree, shelf), tip: full_name(tree, shelf) }
  }

  name = root_name(takes_root_name(tree) or takes_root_name(other))
  Label { name, tip: name }
}

// The apps that stay at the root are the unsorted ones.
const unsorted = "Unsorted"

fn root_name(is_taken: Bool) -> Text {
  if is_taken { "{unsorted} (no category)" } else { unsorted }
}

// A lower category can be told from the root by its full name, but a top one can't.
fn takes_root_name(tree: Tree) -> Bool {
  tree.categories.any(it => it.parent == root and visible(it.name) == unsorted)
}

// A new category is previewed before it has a name, and a file can give it one that can't be seen.
fn visible(name: Str) -> Str {
  is_unseen = name.chars.all(c => c.is_space() or unicode.is_default_ignorable(c))
  if is_unseen { "Unnamed" } else { unicode.trim(name) }
}

// All the shelves of a top category share a hue, which comes from its id so that reordering doesn't
// change it. Wide steps round the circle keep neighbors apart. The root has no hue.
pub fn hue_of(tree: Tree, shelf: Id) -> Int? {
  top = try tree.lineage(shelf).first()
  (top % 360 * 146 + 115) % 360
}
