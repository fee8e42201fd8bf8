// A move of a category that hasn't been made yet.
import icons { Icon }
import extra/tree_view/movable
import ../rules/categories { Id, root }
import ../rules/names { shelf_name }
import ../rules/tree { Place }
import ../state/catalog
import ../state/changes { Drag }
import ./effects { Effects }
import ./marks { Delta, Panel, Swatch }
import ./rows { place_after }

pub table Direction | step: movable.Step | key: Str     | label: Str | icon: icons.Drawing {
  up                | :up                | "ArrowUp"    | "Up"       | icons.arrow_up
  down              | :down              | "ArrowDown"  | "Down"     | icons.arrow_down
  outward           | :outward           | "ArrowLeft"  | "Out"      | icons.arrow_left
  inward            | :inward            | "ArrowRight" | "In"       | icons.arrow_right
}

// Steps add up, so each one starts from wherever the last one proposed.
fn next_place(id: Id, direction: Direction) -> Place? {
  if changes.proposal is some(:move(moving, _))
      and moving == id
      and changes.preview is some(preview) {
    return place_after(preview.outline.tree, id, direction.step)
  }

  place_after(catalog.tree, id, direction.step)
}

pub fn step(id: Id, direction: Direction) {
  if next_place(id, direction) is some(place) { changes.propose(:move(id, place)) }
}

pub view MovePanel(id: Id, place: Place) {
  <Panel title="Move {shelf_name(catalog.tree, id)}">
    if changes.preview is some(preview) {
      <p class="destination">{describe(place)}</p>
      <div class="steps" role="group" aria-label="Choose another place">
        for direction in Direction.all {
          <button
            class="small"
            disabled={next_place(id, direction) is none}
            on.click={step(id, direction)}
          >
            <Icon name={direction.icon}/>{direction.label}
          </button>
        }
      </div>
      <small class="muted wide-only">"In the outline, Alt, Shift and an arrow do the same."</small>
      <Effects preview={preview} shelves={catalog.tree.branch(id)}/>
    } else {
      <p>"The outline has changed, and this move is no longer possible."</p>
    }
    view footer() {
      <footer>
        <button on.click={changes.dismiss()}>"Cancel"</button>
        <button
          class="primary"
          disabled={not changes.can_accept}
          on.click={changes.accept_proposal()}
        >
          "Move it"
        </button>
      </footer>
    }
  </Panel>
}

pub view DragPanel(held: Drag) {
  <Panel title="Move {shelf_name(catalog.tree, held.id)}">
    if held.place is some(place) and changes.preview is some(preview) {
      <p class="destination">{describe(place)}</p>
      <Effects preview={preview} shelves={catalog.tree.branch(held.id)}/>
    } else {
      <p class="muted">
        "Hold it above, below or on another category. Letting go here changes nothing."
      </p>
    }
  </Panel>
}

// Follows the pointer with the gist of the preview, which is all that there's room for on a phone.
pub view DragCard(held: Drag, x: F64, y: F64) {
  <div class="drag-card" style.--x="{x}px" style.top="{y}px" aria-hidden="true">
    <strong>
      <Swatch shelf={held.id}/>
      {shelf_name(catalog.tree, held.id)} if changes.preview is some(preview) {
        (arriving, leaving) = preview.traffic(catalog.tree.branch(held.id))
        <Delta amount={arriving}/>
        <Delta amount={-leaving}/>
      }
    </strong>
    if held.place is some(place) { <small>{describe(place)}</small> }
  </div>
}

fn describe(place: Place) -> Text {
  level = if place.parent == root {
    "at the top level"
  } else {
    "in {shelf_name(catalog.tree, place.parent)}"
  }

  if place.before is some(next) {
    "Above {shelf_name(catalog.tree, next)}, {level}"
  } else {
    "Last {level}"
  }
}
