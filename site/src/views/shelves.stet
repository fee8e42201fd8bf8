// The whole catalog as a picture: a plank for each shelf, with a dot on it for each app.
import browser
import ../rules/bookcase { Bookcase, Plank, Point }
import ../rules/categories { Id }
import ../rules/names { full_name, short_name }
import ../state/catalog
import ../state/changes
import ../state/selection
import ./dots { Dots, Flock, Scene }
import ./marks { Delta }

pub view Shelves() {
  var width = 0.0

  fn measure(element: HTMLElement) {
    ResizeObserver(_ => @width = F64(element.client_width)).observe(element)
  }

  <div class="shelves">
    <div on.mount={measure(element)}>
      if @width > 0.0 { <Picture width={@width}/> }
    </div>
  </div>
}

view Picture(width: F64) {
  var pointer: Point? = none

  live layout = Bookcase(
    changes.tree_with_additions.reading_order(),
    catalog.shelving,
    changes.next_shelving,
    width,
  )
  live scene = Scene {
    width,
    height: @layout.height,
    radius: @layout.pitch * 0.41,
    spots: @layout.spots,
    flocks: flocks(),
    rings: @layout.vacated,
  }

  live hovered = if @pointer is some(point) { @layout.app_at(point) } else { none }

  task reveal_choice {
    restart on selection.shelf, selection.app_position

    if selection.app_position is some(position) {
      Window.scroll_into_view("callout-{position}")
    } else if selection.shelf is some(shelf) {
      Window.scroll_into_view("plank-{shelf}")
    }
  }

  fn open_app(event: PointerEvent) {
    if @layout.app_at(Point { x: event.x, y: event.y }) is some(position) {
      selection.show_app(catalog.apps[position].id)
    }
  }

  <div class="picture" class.on-dot={@hovered is not none} style.height="{@layout.height}px">
    // The labels have the counts, and the search and the list reach each app without a pointer.
    <Dots
      scene={@scene}
      on.pointermove={@pointer = Point { x: event.x, y: event.y }}
      on.pointerleave={@pointer = none}
      on.click={open_app(event)}
    />
    for plank in @layout.planks { <Label plank={plank} pitch={@layout.pitch}/> }
    if selection.app_position is some(position) {
      <Callout position={position} layout={@layout} width={width}/>
    }
    if @hovered is some(position) and position != selection.app_position {
      <Callout position={position} layout={@layout} width={width}/>
    }
  </div>
}

// A ring round an app's dot, with its name on whichever side has more room.
view Callout(position: Size, layout: Bookcase, width: F64) {
  spot = layout.spots.get(position) else return

  <div
    id="callout-{position}"
    class="callout"
    class.flipped={spot.x > width / 2.0}
    style.left="{spot.x}px"
    style.top="{spot.y}px"
    style.width="{layout.pitch + 6.0}px"
  >
    <span>{catalog.apps[position].name}</span>
  </div>
}

// A dot has the color of its branch, and a pinned app's is square. In a preview, those that
// wouldn't move fade, unless none would.
fn flocks() -> List<Flock> {
  hues = Map.of(changes.tree_with_additions.reading_order(), shelf => (shelf, changes.hue(shelf)))
  has_movers = changes.preview is some(preview) and not preview.movers.is_empty()
  var members = Map<Look, List<Size>>()
  for position, home in changes.next_shelving.homes {
    look = Look {
      hue: hues[home],
      is_faint: has_movers and home == catalog.shelving.homes[position],
      is_square: catalog.outline.is_pinned(catalog.apps[position]),
    }

    members.get_or_insert(look, []).push(position)
  }

  members.map((look, held) => Flock {
    color: look.color(),
    is_square: look.is_square,
    members: held,
  })
}

data Look { hue: Int?, is_faint: Bool, is_square: Bool }

fn Look.color(self) -> Text {
  chroma_and_hue = if @hue is some(degrees) { "0.13 {degrees}" } else { "0 0" }
  "oklch(66% {chroma_and_hue} / {if @is_faint { 25 } else { 100 }}%)"
}

// A parent's plank has fewer apps than its row in the outline, which counts the whole branch.
fn tip_for(shelf: Id) -> Text {
  name = full_name(changes.tree_with_additions, shelf)
  if catalog.tree.children(shelf).is_empty() {
    name
  } else {
    "{name}: apps that no category below accepts"
  }
}

view Label(plank: Plank, pitch: F64) {
  live shelf = plank.shelf
  live count = catalog.shelving.count(@shelf)
  live delta = changes.next_shelving.count(@shelf) - @count
  live hue = changes.hue(@shelf)
  live limit = catalog.outline.shelf_limit
  live top = changes.tree_with_additions.lineage(@shelf).first() else @shelf

  if @count > @limit {
    <div
      class="limit"
      style.left="{plank.left}px"
      style.top="{plank.level(@limit, pitch)}px"
      style.width="{plank.width}px"
    ></div>
  }
  <button
    id="plank-{@shelf}"
    class="plain plank"
    class.gray={@hue is none}
    class.is-top={@top == @shelf}
    style.--hue={@hue else 0}
    style.left="{plank.left}px"
    style.top="{plank.base}px"
    style.width="{plank.width}px"
    aria-pressed={selection.shelf == @shelf}
    data-tip={tip_for(@shelf)}
    on.click={selection.show_shelf(@shelf)}
  >
    <span class="name">{short_name(changes.tree_with_additions, @shelf)}</span>
    if @delta == 0 {
      <span class="count" class.over={@count > @limit}>{@count.with_commas()}</span>
    } else {
      <Delta amount={@delta}/>
    }
    if @top != @shelf {
      <span class="top">"in {short_name(changes.tree_with_additions, @top)}"</span>
    }
  </button>
}
