import test_tabs { BrowserTab, css, wait }
import ../shop { open_shop }

with test_tabs

// Whether each of the first four places in a shelf's bottom row has a dot, as in "ooo.".
fn pile_on(tab: BrowserTab, shelf_name: Str) -> Text {
  canvas = tab.bounding_box(css("canvas"))
  plank = tab.bounding_box(css(".plank", showing: shelf_name))
  pitch = 14.0
  first_x = plank.x - canvas.x + plank.width % pitch / 2.0 + pitch / 2.0
  y = plank.y - canvas.y - 1.0 - pitch / 2.0
  List
    .filled_by(4, slot => {
      if tab.color_at(css("canvas"), first_x + F64(slot) * pitch, y).a > 0 { "o" } else { "." }
    })
    .join("")
}

test "each shelf shows a dot for each app whose home it is" {
  tab = open_shop()
  wait(1s)
  expect tab.texts(css(".plank .name"))
    == ["Unsorted", "Games", "Board", "Chess", "Audio", "Podcasts"]
  expect tab.texts(css(".plank .count")) == ["2", "1", "3", "1", "2", "0"]
  expect tab.texts(css(".plank .name")).map(name => pile_on(tab, name))
    == ["oo..", "o...", "ooo.", "o...", "oo..", "...."]
}

test "only a shelf that's over the limit is marked" {
  tab = open_shop([:set_shelf_limit(2)])
  expect tab.texts(css(".plank .over")) == ["3"] and tab.count(css(".limit")) == 1
}

test "choosing a shelf chooses its row in the outline" {
  tab = open_shop()
  tab.click(css(".plank", showing: "Audio"))
  expect tab.texts(css("[aria-selected=true] .name")) == ["Audio"]
}
