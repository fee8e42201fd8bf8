import test_tabs { BrowserTab, css }
import ../testing/catalogs/for_pages { shop_rows }
import ../testing/page_helpers { open_app, open_shop, outline_rows, row }

with test_tabs

test "an app's path gives each level's verdicts" {
  tab = open_shop()
  open_app(tab, "king")
  expect tab.texts(css(".panel h2, .home")) == ["Kingside", "Lives in Games › Board"]
  expect tab.texts(css(".path p")) == [
    "At the top",
    "Games takes it: it has #game.",
    "In Games",
    "Board takes it: it has #board.",
    "Chess comes too late, though it has “chess”.",
    "In Board",
    "There's nothing below, so it stays here.",
  ]
  expect tab.texts(css(".on-route .name")) == ["Games", "Board"]
}

test "an app that no child accepts stays with the parent" {
  tab = open_shop()
  open_app(tab, "tetrix")
  expect tab.texts(css(".path li:last-child p")) == [
    "In Games",
    "Not Board: it lacks #board.",
    "Not Chess: it lacks “chess”.",
    "No category accepts it, so it stays here.",
  ]
}

test "a long run of refusals is folded, and has them all" {
  tab = open_shop([:split(0, ["fax", "weather"])])
  open_app(tab, "Drizzle")
  tab.click("4 categories pass it by")
  expect tab.texts(css(".path li:first-child .verdict")) == [
    "Not Games: it lacks #game.",
    "Not Audio: it lacks #audio.",
    "Not Podcasts: it lacks #podcast.",
    "Not Fax: it lacks #fax.",
    "Weather takes it: it has #weather.",
  ]
}

test "a pinned app stays put through a move and a reload, and is sorted again once it's unpinned" {
  tab = open_shop()
  open_app(tab, "Kingside")
  tab.click("Pin")
  tab.click(row(3))
  tab.click("Move above Board")
  tab.click("Move it")
  tab.reload()
  expect outline_rows(tab).contains("Chess 2, Board 2")

  open_app(tab, "Kingside")
  expect tab.texts(css(".home")) == ["Pinned to Games › Board"]
  expect tab.is_visible("Its path without the pin") and tab.texts(css(".place")).has("In Chess")
  tab.click("Unpin")
  expect outline_rows(tab).contains("Chess 3, Board 1")
}

test "an app can be pinned to any shelf, and a choice that isn't confirmed is dropped" {
  tab = open_shop()
  open_app(tab, "Pantry")
  tab.type("Shelf to pin it to", "Podcasts")
  open_app(tab, "Drizzle")
  expect outline_rows(tab) == shop_rows and tab.value("Shelf to pin it to") == "0"
  tab.type("Shelf to pin it to", "Games › Chess")
  tab.click("Pin")
  expect outline_rows(tab).starts_with("All apps 9, Games 6, Board 3, Chess 2")
}
