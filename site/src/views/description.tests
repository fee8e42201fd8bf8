import test_tabs { BrowserTab, css, wait }
import ../testing/catalogs/for_updates { last_week }
import ../testing/page_helpers { open_app }
import ../testing/review_helpers { accept, open_last_week, review }

with test_tabs

const long = "Play chess against a friend or the clock. ".repeat(100)[..3996] + "End."

fn open_with_long_alder() -> BrowserTab {
  tab = open_last_week()
  tab.resize(1440, 900)
  review(tab, last_week.replace("Play chess", long))
  accept(tab)
  tab
}

// Lines of text are about 20 pixels apart.
fn lines_of(tab: BrowserTab, within: Str) -> F64 {
  tab.bounding_box(css("{within} .description .text", showing: "End.")).height / 20.0
}

test "a long description is folded, so an app's path and pin show without scrolling" {
  tab = open_with_long_alder()
  open_app(tab, "Alder")
  wait(1s)
  for part in [".pin-controls", ".path"] {
    box = tab.bounding_box(css(part))
    expect box.y + box.height < 900.0
  }

  expect lines_of(tab, ".panel") < 4.0
  tab.click("Read all")
  expect lines_of(tab, ".panel") > 50.0 and tab.texts(css(".panel .text")) == [long]
  tab.click("Show less")
  wait(1s)
  expect lines_of(tab, ".panel") < 4.0 and tab.is_focused("Read all")

  open_app(tab, "Birch")
  wait(1s)
  expect tab.is_visible("Solve mazes") and not tab.is_visible("Read all")
}

test "the List folds a long description too, and its text, but not its button, chooses the app" {
  tab = open_with_long_alder()
  tab.click("List")
  wait(1s)
  expect lines_of(tab, "table") < 4.0 and tab.count(css(".description button")) == 1

  // This is in the description, two lines under the name.
  tab.point_at(css(".app-name", showing: "Alder"), 20.0, 45.0)
  tab.pointer_down()
  tab.pointer_up()
  expect tab.texts(css(".panel h2")) == ["Alder"]
  tab.click("Close")
  tab.click("Read all")
  expect lines_of(tab, "table") > 30.0 and tab.texts(css(".panel h2")) == ["Findings"]
}
