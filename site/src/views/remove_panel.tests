import test_tabs { css, wait }
import ../testing/catalogs/for_pages { shop_outline, shop_rows }
import ../testing/page_helpers { open_shop, outline_rows, row, store_outline }

with test_tabs

test "a deleted category's apps go to the next sibling that accepts them, or to the parent" {
  tab = open_shop()
  tab.click(row(2))
  tab.click("Delete")
  expect tab.texts(css(".flow-card p"))
    == ["Board → Chess 2 apps", "Kingside, Queenside", "Board → Games 1 app", "Go Stones"]
  expect tab.texts(css(".outline-row .delta")) == ["−3", "+2"]
  tab.click("Delete it")
  expect outline_rows(tab) == "All apps 9, Games 5, Chess 3, Audio 2, Podcasts 0"
  expect tab.texts(css(".panel h2")) == ["Findings"]
  tab.click("Undo")
  expect outline_rows(tab) == shop_rows
}

test "a branch with pins can't be deleted until each is unpinned" {
  tab = open_shop([:pin("Pantry", 3), :pin("Gone", 1), :pin("Drizzle", 4)])
  tab.click(row(1))
  tab.click("Delete")
  expect tab.texts(css(".pinned span")) == ["Pantry", "Gone (not in this catalog)"]
  tab.click("Unpin Gone (not in this catalog)")
  expect tab.is_disabled("Delete it")
  tab.click("Unpin Pantry")
  expect tab.is_visible("This also deletes the 2 categories inside it.")
  expect tab.texts(css(".outline-row .delta")) == ["−5", "−3", "−1"]
  tab.click("Delete it")
  expect outline_rows(tab) == "All apps 9, Audio 3, Podcasts 0"
}

test "a category that another tab has deleted isn't called Unsorted" {
  tab = open_shop()
  tab.click(row(2))
  tab.click("Delete")
  store_outline(tab, shop_outline([:remove(2)]))
  wait(1s)
  expect tab.texts(css(".panel h2, .panel p"))
    == ["Delete a missing category", "It has already gone."]
}
