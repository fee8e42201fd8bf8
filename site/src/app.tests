import test_tabs { BrowserTab, css, open_tab, role, wait }
import ./testing/catalogs/for_pages { shop_outline, shop_rows }
import ./testing/page_helpers { open_shop, outline_rows, planks, row, store_outline }

with test_tabs

test "a first visit shows the sample, already sorted" {
  tab = open_tab("/")
  expect outline_rows(tab).starts_with("All apps 3,000, Games 712, Puzzles 358, Board & card 142")
}

test "each row counts its whole branch, and shows its condition and its problems" {
  tab = open_shop()
  expect outline_rows(tab) == shop_rows
  expect tab.texts(css(`[data-shelf="3"] .condition`)) == ["“chess”"]
  expect tab.count(css(".outline-row .starved")) == 2
  expect tab.count(css(`[data-shelf="3"] .starved, [data-shelf="5"] .starved`)) == 2
}

test "on a phone the page fits, and a category can be chosen and moved" {
  tab = open_shop()
  tab.resize(360, 740)
  tab.click(role(:tab, "Outline"))
  tab.tap(row(3))
  tab.click("Move above Board")
  tab.click("Move it")
  expect outline_rows(tab).contains("Chess 3, Board 1")
  for display in ["Shelves", "List"] {
    tab.click(role(:tab, display))
    expect not tab.overflows_horizontally(css("html, .top-bar, .panel-body"))
  }
}

test "random use doesn't break the page" {
  set_time_limit(120s)
  tab = open_shop([:set_shelf_limit(1), :pin("Pantry", 3)])
  tab.run_random_steps(100)
}

type Gesture = hover | focus | drag
type Interruption = rotation | other_tab | form

fn begin(tab: BrowserTab, gesture: Gesture) {
  match gesture {
    :hover => tab.hover(css(".offer"))
    :focus => tab.focus("Split into 2 shelves")
    :drag => {
      tab.point_at(row(3), 120.0, 14.0)
      tab.pointer_down()
      for x in [130.0, 120.0] { tab.point_at(row(2), x, 3.0) }
    }
  }
}

test "however a gesture is interrupted, the shelves go back to what's saved" {
  set_time_limit(120s)
  tab = open_shop([:set_shelf_limit(2)])
  tab.click(row(2))
  gesture = each(Gesture.hover, Gesture.focus, Gesture.drag)
  begin(tab, gesture)
  expect tab.count(css(".plank .delta")) == 2
  match each(Interruption.rotation, Interruption.other_tab, Interruption.form) {
    :rotation => tab.resize(800, 1280)
    :other_tab => store_outline(tab, shop_outline())
    :form if gesture == :drag => return  // A drag's panel has no way to a form.
    :form => tab.press_in("Edit", "enter")
  }

  wait(1s)
  tab.hover("Files")
  if gesture == :drag { tab.pointer_up() }
  if tab.is_visible("Cancel") { tab.press_in("Cancel", "enter") }
  shown = planks(tab)
  tab.reload()
  expect shown == planks(tab)
}
