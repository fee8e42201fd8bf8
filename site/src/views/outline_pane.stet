// The outline, as a tree with a count on each row.
import extra/tree_view
import extra/viewers/trees
import ../rules/categories { Id, root }
import ../rules/names { branch_name }
import ../rules/tree { Tree }
import ../state/catalog
import ../state/changes
import ../state/selection
import ./marks { Delta, ProblemIcons, Swatch }

fn rows_of(tree: Tree) -> trees.Tree {
  trees.from_records(
    [root] + tree.categories.map(category => category.id),
    id => trees.Item { id: "{id}", label: branch_name(tree, id), starts_open: true },
    id => tree.get(id).map(category => "{category.parent}"),
  )
}

fn id_of(row_id: Str) -> Id { row_id.to_int() else panic("a row's id is a category's") }

pub view OutlinePane() {
  live content = rows_of(catalog.tree)
  live selected: Text? = selection.shelf.map(id => "{id}")
  live rows = tree_view.tree(
    @content,
    selected: @selected,
    selects_branches: true,
    on.select: selection.show_shelf(id_of(value)),
  )

  <section class="outline pane" aria-label="Outline">
    <header><h2>"Outline"</h2></header>
    <tree_view.Rows tree={@rows} label="Categories" class="outline-rows">
      view row(it) {
        <tree_view.TreeRow tree={@rows} row={it} class="outline-row" data-shelf={it.id}>
          <RowText id={id_of(it.id)}/>
        </tree_view.TreeRow>
      }
    </tree_view.Rows>
  </section>
}

view RowText(id: Id) {
  live total = catalog.shelving.count_within(catalog.tree.branch(id))

  <span class="row-text">
    <Swatch shelf={id}/>
    <span class="name">{branch_name(catalog.tree, id)}</span>
    <span class="condition">{catalog.tree.get(id)?.condition.summary() else ""}</span>
    <ProblemIcons shelf={id}/>
    if changes.preview is some(preview) {
      <Delta amount={preview.after.count_within(preview.outline.tree.branch(id)) - @total}/>
    }
    <span class="count">{@total.with_commas()}</span>
  </span>
}
