import test_tabs { BrowserTab, css, open_tab, wait }
import ../testing/catalogs/for_pages { shop_outline, shop_rows }
import ../testing/page_helpers { open_shop, outline_rows, row, store_outline }

with test_tabs

const chess_first = "All apps 9, Games 5, Chess 3, Board 1, Audio 2, Podcasts 0"

fn propose_chess_first(tab: BrowserTab) {
  tab.click(row(3))
  tab.click("Move above Board")
}

test "a move's preview names the apps that would move, and Cancel leaves them" {
  tab = open_shop()
  propose_chess_first(tab)
  expect tab.texts(css(".destination")) == ["Above Board, in Games"]
  expect tab.texts(css(".traffic dd")) == ["2", "0"]
  expect tab.texts(css(".flow-card p")) == ["Board → Chess 2 apps", "Kingside, Queenside"]
  expect tab.texts(css(".consequences li"))
    == ["Chess would no longer be starved.", "Board would be starved."]
  expect tab.texts(css(".outline-row .delta")) == ["−2", "+2"]
  expect tab.texts(css(".plank .delta")) == ["−2", "+2"]
  tab.click("Cancel")
  expect outline_rows(tab) == shop_rows and tab.count(css(".delta")) == 0
}

test "a move can be made, undone and redone, and outlasts a reload" {
  tab = open_shop()
  expect tab.is_disabled("Undo")
  propose_chess_first(tab)
  tab.click("Move it")
  expect outline_rows(tab) == chess_first and tab.is_visible("2 apps moved.")
  tab.click("Undo")
  expect outline_rows(tab) == shop_rows
  tab.click("Redo")
  tab.reload()
  expect outline_rows(tab) == chess_first
}

test "a pinned app is left out of a move" {
  tab = open_shop([:pin("Kingside", 2)])
  propose_chess_first(tab)
  expect tab.texts(css(".flow-card .names")) == ["Queenside"]
}

test "a second tab follows a change, and can't undo past it" {
  tab = open_shop()
  other = open_tab("/")
  other.click(row(5))
  other.click("Move above Audio")
  propose_chess_first(tab)
  other.click("Move it")
  wait(1s)
  tab.click("Move it")
  wait(1s)
  expect outline_rows(other) == "All apps 9, Games 5, Chess 3, Board 1, Podcasts 1, Audio 1"
  expect other.is_disabled("Undo") and tab.is_enabled("Undo")
}

test "a move isn't made on an outline that this tab hasn't shown" {
  tab = open_shop()
  propose_chess_first(tab)
  store_outline(tab, shop_outline([:pin("Kingside", 2)]), is_heard: false)
  tab.click("Move it")
  expect tab.is_visible("Another tab has changed the outline. Have a look, and try again.")
  expect outline_rows(tab) == shop_rows and tab.texts(css(".flow-card .names")) == ["Queenside"]
}
