import test_tabs { BrowserTab, css, wait }
import ../rules/conditions { Condition }
import ../rules/tree { Place }
import ../testing/catalogs/for_pages { shop_outline, shop_rows }
import ../testing/page_helpers {
  open_app, open_shop, outline_rows, row, set_limit, store_outline, stored_outline,
}

with test_tabs

fn delete(tab: BrowserTab, id: Int) {
  tab.click(row(id))
  tab.click("Delete")
  tab.click("Delete it")
}

const every_kind: List<Change> = [
  :set_shelf_limit(2),
  :pin("Pantry", 0),
  :split(2, ["ads"]),
  :move(5, Place { parent: 0, before: 4 }),
  :redefine(4, "Sound", Condition.tagged("audio")),
  :add(4, "Rest", Condition {}),
  :remove(3),
  :unpin("Pantry"),
]

fn make_every_kind(tab: BrowserTab) {
  set_limit(tab, "2")
  open_app(tab, "Pantry")
  tab.click("Pin")
  tab.click(row(2))
  tab.click("Split into 2 shelves")
  tab.click(row(5))
  tab.click("Move above Audio")
  tab.click("Move it")
  tab.click(row(4))
  tab.click("Edit")
  tab.type("Name", "Sound")
  tab.click("Save")
  tab.click("Add inside")
  tab.type("Name", "Rest")
  tab.click("Save")
  delete(tab, 3)
  open_app(tab, "Pantry")
  tab.click("Unpin")
}

test "each control saves just its own change, and Undo and Redo take them a step at a time" {
  set_time_limit(120s)
  tab = open_shop()
  make_every_kind(tab)
  expect stored_outline(tab) == shop_outline(every_kind)
  for kept in reverse 0..every_kind.size {
    tab.click("Undo")
    expect stored_outline(tab) == shop_outline(every_kind[..kept])
  }

  expect tab.is_disabled("Undo")
  tab.click(row(1))
  for made in 1..=every_kind.size {
    tab.press("ctrl+shift+z")
    expect stored_outline(tab) == shop_outline(every_kind[..made])
  }

  expect tab.is_disabled("Redo")
}

test "saving a category as it was isn't a step for Undo" {
  tab = open_shop()
  tab.click(row(2))
  tab.click("Edit")
  tab.click("Save")
  expect tab.texts(css(".panel h2")) == ["Board"] and tab.is_disabled("Undo")
}

test "Undo and Redo drop a move that was proposed for another outline" {
  tab = open_shop()
  delete(tab, 5)
  for button in ["Undo", "Redo"] {
    tab.click(row(3))
    tab.click("Move above Board")
    expect tab.is_visible("Move it")
    tab.click(button)
    expect not tab.is_visible("Move it") and tab.count(css(".delta")) == 0
  }
}

test "a proposed move can't be made once another tab has deleted its category" {
  tab = open_shop()
  tab.click(row(3))
  tab.click("Move above Board")
  store_outline(tab, shop_outline([:remove(2)]))
  wait(1s)
  expect tab.is_visible("The outline has changed, and this move is no longer possible.")
  expect tab.is_disabled("Move it")
}

test "a category can't be deleted once another tab has pinned an app in it" {
  tab = open_shop()
  tab.click(row(1))
  tab.click("Delete")
  expect tab.is_enabled("Delete it")
  store_outline(tab, shop_outline([:pin("Kingside", 2)]))
  wait(1s)
  expect tab.is_disabled("Delete it") and outline_rows(tab) == shop_rows
}
