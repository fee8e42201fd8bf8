import test_tabs { BrowserTab, css, open_tab, role, wait }
import ../rules/conditions { Condition }
import ../testing/catalogs/for_pages { shop_rows }
import ../testing/page_helpers { open_shop, outline_rows, row }

with test_tabs

// Heights within a row, which is 28 pixels tall.
const top = 3.0
const middle = 14.0
const bottom = 25.0

fn hold(tab: BrowserTab, id: Int, over: Int, height: F64) {
  tab.point_at(row(id), 120.0, middle)
  tab.pointer_down()
  tab.point_at(row(over), 130.0, height)
  tab.point_at(row(over), 120.0, height)
}

test "a drag previews each place that it passes, and the drop does what was shown" {
  tab = open_shop()
  hold(tab, 3, 2, top)
  expect tab.texts(css(".flow-card p")) == ["Board → Chess 2 apps", "Kingside, Queenside"]
  expect tab.texts(css(".drag-card .delta")) == ["+2"]
  expect tab.texts(css("[data-move=next] .name")) == ["Board"]

  tab.point_at(row(4), 120.0, middle)
  expect tab.texts(css(".destination")) == ["Last in Audio"]
  expect tab.texts(css("[data-move=parent] .name")) == ["Audio"]
  expect tab.texts(css(".traffic dd")) == ["0", "1"]
  expect tab.texts(css(".flow-card p")) == ["Chess → Games 1 app", "Mate in Two"]
  expect tab.texts(css(".outline-row .delta")) == ["−1"]
  expect outline_rows(tab) == shop_rows

  tab.pointer_up()
  expect outline_rows(tab) == "All apps 9, Games 5, Board 3, Audio 2, Chess 0, Podcasts 0"
  expect tab.count(css(".drag-card, .delta")) == 0
}

test "the dragged card covers none of the outline's counts, and stays on the screen" {
  set_time_limit(120s)
  tab = open_shop([
    :redefine(
      2,
      "Board games, card games and other pastimes for the table",
      Condition.tagged("board"),
    ),
  ])
  width = each(1440, 900, 360)
  tab.resize(width, 900)
  if width == 360 { tab.click(role(:tab, "Outline")) }
  hold(tab, 3, 2, top)
  for x in [20.0, 120.0, 270.0] {
    tab.point_at(row(2), x, top)
    card = tab.bounding_box(css(".drag-card"))
    figures = tab.bounding_boxes(css(".outline-row .count, .outline-row .delta"))
    expect figures.size == 8 and not figures.any(it => it.overlaps(card))
    expect 0.0 <= card.x and card.x + card.width <= F64(width)
  }
}

test "a drag counts the apps in the dragged category's whole branch" {
  tab = open_shop()
  hold(tab, 1, 4, middle)
  expect tab.texts(css(".drag-card .delta")) == ["−5"]
  expect tab.texts(css(".traffic dd")) == ["0", "5"]
}

test "a category can be dropped below another" {
  tab = open_shop()
  hold(tab, 4, 5, bottom)
  expect tab.texts(css(".traffic dd")) == ["0", "1"]
  tab.pointer_up()
  expect outline_rows(tab).ends_with("Podcasts 1, Audio 1")
}

test "nothing changes if a drag ends by Escape, outside the outline or in its own branch" {
  tab = open_shop()
  hold(tab, 3, 2, top)
  tab.press("escape")
  expect tab.count(css(".drag-card")) == 0
  tab.pointer_up()

  hold(tab, 3, 2, top)
  tab.point_at(row(2), 500.0, top)
  tab.pointer_up()

  hold(tab, 1, 2, middle)
  expect tab.count(css(".drag-card")) == 1 and tab.count(css(".destination")) == 0
  tab.pointer_up()

  hold(tab, 4, 0, top)
  tab.pointer_up()
  expect outline_rows(tab) == shop_rows and tab.is_disabled("Undo")
}

test "a finger drags too, and a call that interrupts it changes nothing" {
  tab = open_shop()
  tab.finger_down(row(3), 120.0, middle)
  wait(1s)
  tab.finger_move(row(2), 120.0, top)
  expect tab.texts(css(".drag-card .delta")) == ["+2"]
  tab.cancel_touch()
  expect outline_rows(tab) == shop_rows and tab.count(css(".drag-card")) == 0
}

test "the keys propose a move a step at a time, and Enter makes it" {
  tab = open_shop()
  tab.click(row(3))
  tab.press("alt+shift+left")
  expect tab.texts(css(".destination")) == ["Above Audio, at the top level"]
  tab.press("alt+shift+left")
  tab.press("alt+shift+up")
  expect tab.texts(css(".destination")) == ["Above Games, at the top level"]
  expect outline_rows(tab) == shop_rows
  tab.press("enter")
  expect outline_rows(tab) == "All apps 9, Chess 3, Games 2, Board 1, Audio 2, Podcasts 0"
  tab.press("ctrl+z")
  expect outline_rows(tab) == shop_rows
}

test "the buttons move a category for someone who can't drag" {
  tab = open_shop()
  tab.click(row(5))
  tab.click("Move")
  expect tab.is_disabled("Move it") and tab.is_disabled("Down") and tab.is_disabled("Out")
  tab.click("In")
  tab.click("Move it")
  expect outline_rows(tab).ends_with("Audio 2, Podcasts 1")
}

test "Enter makes no move that has come back to its start" {
  tab = open_shop()
  tab.click(row(3))
  tab.press("alt+shift+up")
  tab.press("alt+shift+down")
  tab.press("enter")
  expect outline_rows(tab) == shop_rows and tab.is_disabled("Undo")
}

test "a long outline scrolls while a category is held at its edge" {
  tab = open_tab("/")
  tab.point_at(row(4), 120.0, middle)
  tab.pointer_down()
  edge = tab.bounding_box(css(".outline-rows")).height - 12.0
  tab.point_at(css(".outline-rows"), 120.0, edge - 5.0)
  tab.point_at(css(".outline-rows"), 120.0, edge)
  wait(2s)
  expect tab.bounding_box(row(31)).y < 800.0
}

test "a drag ends, and changes nothing, if turning the screen takes the outline away" {
  tab = open_shop()
  hold(tab, 3, 2, top)
  tab.resize(800, 1280)
  tab.pointer_up()
  expect tab.texts(css(".panel h2, .delta")) == ["Findings"] and tab.is_disabled("Undo")
}
