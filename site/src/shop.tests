// Helpers for page tests.
import json
import test_tabs { BrowserTab, css, open_blank_tab, open_tab, wait }
import ./rules/outline { Change, Outline }
import ./testing/catalogs/for_pages { shop_apps, shop_outline }
import ./weekly { entries_in }

pub fn open_shop(changes: List<Change> = []) -> BrowserTab {
  open_catalog(shop_apps, shop_outline(changes))
}

pub fn open_catalog(apps: Str, outline: Outline) -> BrowserTab {
  tab = open_tab("/")
  tab.store_file("apps.json", json.encode(entries_in(apps)))
  tab.store(:unsent, "outline", json.encode(outline))
  tab.reload()
  tab
}

// Flying dots would take most of a test's time.
pub fn open_still_tab() -> BrowserTab {
  tab = open_blank_tab()
  tab.set_reduced_motion(true)
  tab.visit("/")
  tab
}

// Each row of the outline, as its name and its count.
pub fn outline_rows(tab: BrowserTab) -> Text {
  counts = tab.texts(css(".outline-row .count"))
  names = tab.texts(css(".outline-row .name"))
  List.filled_by(names.size, at => "{names[at]} {counts[at]}").join(", ")
}

// A row of the outline, by its category's id. They count from 1, in the order above.
pub fn row(id: Int) -> Text { css(`[data-shelf="` + "{id}" + `"]`) }

pub fn open_app(tab: BrowserTab, name: Str) {
  tab.type("Find an app", name)
  tab.press("enter")
}

// The Files dialog has to be open.
pub fn choose_file(tab: BrowserTab, kind: Str, text: Str) {
  tab.add_file("mine.{kind}", "text/plain", text.bytes)
  tab.type(css("input[accept*={kind}]"), "mine.{kind}")
  wait(1s)
}

pub fn accept(tab: BrowserTab) {
  tab.click("Accept")
  wait(1s)
}
