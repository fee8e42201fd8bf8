import test_tabs { css, wait }
import ../testing/page_helpers { open_shop, row }

with test_tabs

test "the list has the chosen branch's apps, with their shelves" {
  tab = open_shop([:pin("Pantry", 3), :pin("Tetrix", 4)])
  tab.click("List")
  expect tab.texts(css(".total")) == ["9 shown"]
  tab.click(row(1))
  expect tab.texts(css(".app-name"))
    == ["Go Stones", "Kingside", "Mate in Two", "Pantry", "Queenside"]
  expect tab.texts(css("tbody td:nth-child(3)")) == ["Board", "Board", "Chess", "Chess", "Board"]
  tab.click("Only pinned")
  expect tab.texts(css(".app-name")) == ["Pantry"]
  tab.click(row(5))
  expect tab.is_visible("No app is pinned here.")
}

test "the list is searched by description, and a row explains its app" {
  tab = open_shop()
  tab.click("List")
  tab.type("Search All apps", "chess")
  wait(1s)
  expect tab.texts(css(".app-name")) == ["Kingside", "Mate in Two", "Queenside"]
  tab.click("Mate in Two")
  expect tab.texts(css(".home")) == ["Lives in Games › Chess"]
}
