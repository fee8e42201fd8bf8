import test_tabs { css, open_tab, role }
import ./shop { open_shop, outline_rows, row, shop_rows }

with test_tabs

test "a first visit shows the sample, already sorted" {
  tab = open_tab("/")
  expect outline_rows(tab).starts_with("All apps 3,000, Games 712, Puzzles 358, Board & card 142")
}

test "each row counts its whole branch, and shows its condition and its problems" {
  tab = open_shop()
  expect outline_rows(tab) == shop_rows
  expect tab.texts(css(`[data-shelf="3"] .condition`)) == ["“chess”"]
  expect tab.count(css(".outline-row .starved")) == 2
  expect tab.count(css(`[data-shelf="3"] .starved, [data-shelf="5"] .starved`)) == 2
}

test "on a phone the page fits, and a category can be chosen and moved" {
  tab = open_shop()
  tab.resize(360, 740)
  tab.click(role(:tab, "Outline"))
  tab.tap(row(3))
  tab.click("Move above Board")
  tab.click("Move it")
  expect outline_rows(tab).contains("Chess 3, Board 1")
  for display in ["Shelves", "List"] {
    tab.click(role(:tab, display))
    expect not tab.overflows_horizontally(css("html, .top-bar, .panel-body"))
  }
}

test "random use doesn't break the page" {
  set_time_limit(120s)
  tab = open_shop([:set_shelf_limit(1), :pin("Pantry", 3)])
  tab.run_random_steps(100)
}
