// Translates between the catalog's tree and extra/tree_view's, whose ids are text.
import extra/tree_view/movable
import extra/viewers/trees
import ../rules/categories { Id, root }
import ../rules/names { branch_name }
import ../rules/tree { Place, Tree }

pub fn rows_of(tree: Tree) -> trees.Tree {
  trees.from_records(
    [root] + tree.categories.map(category => category.id),
    id => trees.Item { id: "{id}", label: branch_name(tree, id), starts_open: true },
    id => tree.get(id).map(category => "{category.parent}"),
  )
}

pub fn id_of(row_id: Str) -> Id { row_id.to_int() else panic("a row's id is a category's") }

// The root has a row too, and nothing can go beside it.
pub fn place_of(move: movable.Move) -> Place? {
  Place { parent: id_of(try move.parent), before: move.before.map(next => id_of(next)) }
}

// Where a category would be after one step, or none if it can't go that way.
pub fn place_after(tree: Tree, id: Id, step: movable.Step) -> Place? {
  place_of(try movable.move_by(rows_of(tree), "{id}", step, into_leaves: true))
}
