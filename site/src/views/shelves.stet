// The whole catalog as a picture: a plank for each shelf, with a dot on it for each app.
import browser
import ../rules/bookcase { Bookcase, Plank }
import ../rules/names { full_name, hue_of, reading_order, shelf_name }
import ../state/catalog
import ../state/selection
import ./dots { Dots, Flock, Scene }

pub view Shelves() {
  var width = 0.0

  fn measure(element: HTMLElement) {
    ResizeObserver(_ => @width = F64(element.client_width)).observe(element)
  }

  <div class="shelves">
    <div on.mount={measure(element)}>
      if @width > 0.0 { <Picture width={@width}/> }
    </div>
  </div>
}

view Picture(width: F64) {
  live layout = Bookcase(reading_order(catalog.tree), catalog.shelving, catalog.shelving, width)
  live scene = Scene {
    width,
    height: @layout.height,
    radius: @layout.pitch * 0.41,
    spots: @layout.spots,
    flocks: flocks(),
    rings: @layout.vacated,
  }

  <div class="picture" style.height="{@layout.height}px">
    <Dots scene={@scene} role="img" aria-label="A dot for each app, piled on its shelf"/>
    for plank in @layout.planks { <Label plank={plank} pitch={@layout.pitch}/> }
  </div>
}

fn flocks() -> List<Flock> {
  hues = Map.of(reading_order(catalog.tree), shelf => (shelf, hue_of(catalog.tree, shelf)))
  var members = Map<(Int?, Bool), List<Size>>()
  for position, home in catalog.shelving.homes {
    members.get_or_insert((hues[home], catalog.outline.is_pinned(catalog.apps[position])), [])
      .push(position)
  }

  members.map(((hue, is_square), held) => Flock { color: color_of(hue), is_square, members: held })
}

fn color_of(hue: Int?) -> Text {
  if hue is some(degrees) { "oklch(66% 0.13 {degrees})" } else { "oklch(66% 0 0)" }
}

view Label(plank: Plank, pitch: F64) {
  live shelf = plank.shelf
  live count = catalog.shelving.count(@shelf)
  live hue = hue_of(catalog.tree, @shelf)
  live limit = catalog.outline.shelf_limit

  if @count > @limit {
    <div
      class="limit"
      style.left="{plank.left}px"
      style.top="{plank.level(@limit, pitch)}px"
      style.width="{plank.width}px"
    ></div>
  }
  <button
    class="plain plank"
    class.gray={@hue is none}
    style.--hue={@hue else 0}
    style.left="{plank.left}px"
    style.top="{plank.base}px"
    style.width="{plank.width}px"
    aria-pressed={selection.shelf == @shelf}
    data-tip={full_name(catalog.tree, @shelf)}
    on.click={selection.show_shelf(@shelf)}
  >
    <span class="name">{shelf_name(catalog.tree, @shelf)}</span>
    <span class="count" class.over={@count > @limit}>{@count.with_commas()}</span>
  </button>
}
