import test_tabs { css, open_tab }
import ./shop { open_shop, outline_rows, shop_rows }

with test_tabs

test "a first visit shows the sample, already sorted" {
  tab = open_tab("/")
  expect outline_rows(tab).starts_with("All apps 3,000, Games 712, Puzzles 358, Board & card 142")
}

test "each row counts its whole branch, and shows its condition and its problems" {
  tab = open_shop()
  expect outline_rows(tab) == shop_rows
  expect tab.texts(css(`[data-shelf="3"] .condition`)) == ["“chess”"]
  expect tab.count(css(".outline-row .starved")) == 2
  expect tab.count(css(`[data-shelf="3"] .starved, [data-shelf="5"] .starved`)) == 2
}
