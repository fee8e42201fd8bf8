// The outline, as a tree with a count on each row. Its rows can be dragged, or moved by the keys.
import browser
import icons { Icon }
import page
import extra/sortable/dragging
import extra/tree_view
import extra/viewers/outline { Side }
import extra/viewers/trees
import ../rules/categories { Id, root }
import ../rules/names { branch_name }
import ../rules/tree { Place }
import ../state/catalog
import ../state/changes
import ../state/drafts
import ../state/selection
import ./marks { Delta, ProblemIcons, Swatch }
import ./move_panel { DragCard, Direction, step }
import ./rows { id_of, place_of, rows_of }

pub view OutlinePane() {
  // Where the rows end, which is as near as a dragged card may come, or it would cover the counts.
  var right_edge = 0.0

  live content = rows_of(catalog.tree)
  live selected: Text? = selection.shelf.map(id => "{id}")
  live rows = tree_view.tree(
    @content,
    selected: @selected,
    selects_branches: true,
    on.select: selection.show_shelf(id_of(value)),
  )

  live drag = dragging.drag<Id>(
    on.lift: lift(value),
    on.follow: aim(),
    on.drop: changes.drop(),
    on.cancel: changes.dismiss(),
  )

  fn lift(id: Id) {
    @drag.capture_in(scroller())
    @right_edge = scroller().get_bounding_client_rect().right
    changes.lift(id)
  }

  fn aim() {
    if changes.drag is some(held) {
      changes.aim(place_under(@drag.pointer, @rows.shown, held.id))
    }
  }

  task end_drag { await changes.end_when_stopped(:drag) }

  task scroll_while_dragging {
    run while changes.drag is not none

    var last_frame = await Window.next_frame()
    loop {
      now = await Window.next_frame()
      @drag.scroll_near_edges(scroller(), now - last_frame)
      last_frame = now
      aim()
    }
  }

  // This hears a key before the tree does, which would take Enter as a choice of row.
  fn move_by_key(event: KeyboardEvent) {
    if event.key == "Enter" and changes.proposal is some(:move(_, _)) {
      event.stop_propagation()
      return changes.accept_proposal()
    }

    if not (event.alt_key and event.shift_key) { return }
    direction = Direction.all.first_where(it => it.key == event.key) else return
    current = @rows.shown.nodes[@rows.shown.current].value.id
    event.prevent_default()
    event.stop_propagation()
    step(id_of(current), direction)
  }

  <section class="outline pane" aria-label="Outline">
    <header>
      <h2>"Outline"</h2>
      <button class="small" disabled={drafts.has_changes} on.click={selection.new_category(root)}>
        <Icon name={icons.plus}/>"New category"
      </button>
    </header>
    <tree_view.Rows
      tree={@rows}
      label="Categories"
      class="outline-rows"
      on.mount={scroller().on_keydown(key => move_by_key(key), capture: true)}
      on.touchmove={if @drag.is_lifted { event.prevent_default() }}
    >
      view row(it) {
        id = id_of(it.id)
        <tree_view.TreeRow
          tree={@rows}
          row={it}
          class="outline-row"
          data-shelf={it.id}
          class.on-route={selection.app_lineage.has(id)}
          data-move={part_in_move(id)}
          on.pointerdown={if id != root { @drag.begin(id, event.handle) }}
        >
          <RowText id={id}/>
        </tree_view.TreeRow>
      }
    </tree_view.Rows>
    if changes.drag is some(held) {
      <DragCard held={held} x={max(@drag.pointer.x, @right_edge)} y={@drag.pointer.y}/>
    }
  </section>
}

fn scroller() -> HTMLElement { document.element("div.outline-rows") }

// The top and bottom thirds of a row are beside it, and its middle is inside it. It's none outside
// the rows, and wherever the category can't go or already is.
fn place_under(pointer: dragging.Point, shown: trees.Tree, moving: Id) -> Place? {
  if not covers(try page.rect(".outline-rows"), pointer) { return none }
  from = try trees.find(shown, "{moving}")
  for target in shown.rows {
    box = page.rect("[data-shelf='{shown.nodes[target].value.id}']") else continue
    if not box.y <= pointer.y < box.y + box.height { continue }
    depth = (pointer.y - box.y) / box.height
    side: Side = if depth < 0.33 { :above } else if depth < 0.67 { :inside } else { :below }
    return place_of(try trees.move_to(shown, from, try shown.place_at(from, target, side)))
  }

  none
}

fn covers(box: page.Rect, point: dragging.Point) -> Bool {
  box.x <= point.x < box.x + box.width and box.y <= point.y < box.y + box.height
}

// How a row is marked while a move is considered.
fn part_in_move(id: Id) -> Str? {
  if changes.drag?.id == id { return "moving" }
  some(:move(moving, place)) = changes.change else return none
  if id == moving { return "moving" }
  if id == place.before { return "next" }
  if id == place.parent and place.before is none { "parent" } else { none }
}

view RowText(id: Id) {
  live total = catalog.shelving.count_within(catalog.tree.branch(id))

  <span class="row-text">
    <Swatch shelf={id}/>
    <span class="name">{branch_name(catalog.tree, id)}</span>
    <span class="condition">{catalog.tree.get(id)?.condition.summary() else ""}</span>
    <ProblemIcons shelf={id}/>
    if changes.preview is some(preview) {
      <Delta amount={preview.after.count_within(preview.outline.tree.branch(id)) - @total}/>
    }
    <span class="count">{@total.with_commas()}</span>
  </span>
}
