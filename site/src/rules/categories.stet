// A category, and what makes a list of them a tree.
import json { Json }
import ./conditions { Condition }

pub type Id = Int

// The whole catalog. It isn't a category, but it's the parent of those at the top, and the home of
// the apps that none of them accepts.
pub const root: Id = 0

pub data Category { key id: Id, parent: Id, name: Text, condition: Condition }
pub Category is Json

// No id is repeated, and no category comes before its parent.
pub fn is_in_order(categories: [Category]) -> Bool {
  every later in 0..categories.size {
    every earlier in 0..later { may_precede(categories[earlier], categories[later]) }
  }
}

fn may_precede(earlier: Category, later: Category) -> Bool {
  earlier.id != later.id and earlier.parent != later.id
}

pub fn has_every_parent(categories: [Category]) -> Bool {
  categories.all(child => child.parent != child.id and lists(categories, child.parent))
}

pub fn lists(categories: [Category], id: Id) -> Bool {
  id == root or categories.any(category => category.id == id)
}

// A filter, with the facts that a tree needs to know about one.
pub fn keep(categories: [Category], is_kept: fn(Category) -> Bool) -> List<Category> {
  proved require is_in_order(categories)
  claim identical(result, categories.filter(is_kept))
  claim is_in_order(result)
  claim every category in result { categories.has(category) and is_kept(category) }
  claim every category in categories {
    if is_kept(category) { result.has(category) }
  }

  categories.filter(is_kept)
}

// Two lists joined, with the same facts.
pub fn join(front: [Category], back: [Category]) -> List<Category> {
  proved require is_in_order(front) and is_in_order(back)
  proved require every earlier in front {
    every later in back { may_precede(earlier, later) }
  }

  claim identical(result, front + back)
  claim is_in_order(result)
  claim every category in result { front.has(category) or back.has(category) }
  claim every category in front { result.has(category) }
  claim every category in back { result.has(category) }

  front + back
}
