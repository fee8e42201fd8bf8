import test_tabs { BrowserTab, css, open_tab, wait }
import ../rules/conditions { Condition }
import ../rules/tree { Place }
import ../testing/catalogs/for_pages { shop_outline }
import ../testing/page_helpers { open_app, open_shop, planks, store_outline }

with test_tabs

// The middle of a place in a shelf's bottom row, on the canvas.
fn place_on(tab: BrowserTab, shelf_name: Str, slot: Int) -> (F64, F64) {
  canvas = tab.bounding_box(css("canvas"))
  at = tab.texts(css(".plank .name")).find(shelf_name) else panic("it's shown")
  plank = tab.bounding_boxes(css(".plank"))[at]
  pitch = 14.0
  margin = plank.width % pitch / 2.0
  (plank.x - canvas.x + margin + (F64(slot) + 0.5) * pitch, plank.y - canvas.y - 1.0 - pitch / 2.0)
}

// Whether each of a shelf's first four places has a dot, as in "ooo.".
fn pile_on(tab: BrowserTab, shelf_name: Str) -> Text {
  List
    .filled_by(4, slot => {
      (x, y) = place_on(tab, shelf_name, slot)
      if tab.color_at(css("canvas"), x, y).a > 0 { "o" } else { "." }
    })
    .join("")
}

test "each shelf shows a dot for each app whose home it is" {
  tab = open_shop()
  wait(1s)
  expect tab.texts(css(".plank .name"))
    == ["Unsorted", "Games", "Board", "Chess", "Audio", "Podcasts"]
  expect tab.texts(css(".plank .count")) == ["2", "1", "3", "1", "2", "0"]
  expect tab.texts(css(".plank .name")).map(name => pile_on(tab, name))
    == ["oo..", "o...", "ooo.", "o...", "oo..", "...."]
}

test "a shelf names its top category, however deep it is, and follows a move" {
  tab = open_shop([:add(3, "Openings", Condition.tagged("opening"))])
  expect planks(tab) == [
    "Unsorted 2",
    "Games 1",
    "Board 3 in Games",
    "Chess 1 in Games",
    "Openings 0 in Games",
    "Audio 2",
    "Podcasts 0",
  ]
  store_outline(tab, shop_outline([:move(2, Place { parent: 4 })]))
  wait(1s)
  expect tab.texts(css(".plank", showing: "Board")) == ["Board 0 in Audio"]
}

test "only a shelf that's over the limit is marked" {
  tab = open_shop([:set_shelf_limit(2)])
  expect tab.texts(css(".plank .over")) == ["3"] and tab.count(css(".limit")) == 1
}

test "choosing a shelf chooses its row in the outline" {
  tab = open_shop()
  tab.click(css(".plank", showing: "Audio"))
  expect tab.texts(css("[aria-selected=true] .name")) == ["Audio"]
}

test "a dot names its app, and a click on it explains that app" {
  tab = open_shop()
  (x, y) = place_on(tab, "Board", 1)
  tab.point_at(css("canvas"), x, y)
  expect tab.texts(css(".callout")) == ["Kingside"]
  tab.pointer_down()
  tab.pointer_up()
  expect tab.texts(css(".panel h2")) == ["Kingside"]
}

test "a preview leaves gaps where apps were, and piles them on their new shelf" {
  tab = open_shop()
  tab.click(css(".plank", showing: "Chess"))
  tab.click("Move above Board")
  wait(1s)
  expect pile_on(tab, "Board") == "o..." and pile_on(tab, "Chess") == "ooo."
}

test "the picture scrolls to the app that's chosen" {
  tab = open_tab("/")
  tab.resize(390, 800)
  open_app(tab, "budget")
  wait(1s)
  expect tab.bounding_box(css(".callout")).overlaps(tab.bounding_box(css(".shelves")))
}

test "a pinned app's dot is square" {
  tab = open_shop([:pin("Kingside", 2)])
  wait(1s)
  has_corner = [0, 1, 2].map(slot => {
    (x, y) = place_on(tab, "Board", slot)
    tab.color_at(css("canvas"), x + 4.9, y + 4.9).a > 200
  })

  expect has_corner == [false, true, false]
}

test "the limit's line is as high as that many dots would pile" {
  tab = open_tab("/")
  wait(1s)
  line = tab.bounding_boxes(css(".limit"))[1]
  plank = tab.bounding_box(css(".plank", showing: "Puzzles"))
  canvas = tab.bounding_box(css("canvas"))

  // Puzzles has 358 apps, so 150 of them reach a little under half way up its pile.
  x = plank.x - canvas.x + plank.width / 2.0
  rows = List.filled_by((plank.y - canvas.y).to_int_clamped(0, 500), y => F64(y))
  top = rows.first_where(y => tab.color_at(css("canvas"), x + 2.0, y).a > 0)
    else panic("it has dots")
  expect 0.38 < (plank.y - line.y) / (plank.y - canvas.y - top) < 0.46
}
