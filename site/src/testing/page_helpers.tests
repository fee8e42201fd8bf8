// What any page test may need: to open the page, reach its storage, use it and read it back.
import json
import test_tabs { BrowserTab, css, open_blank_tab, open_tab, wait }
import ../rules/catalog_files { read_apps }
import ../rules/outline { Change, Outline }
import ../rules/saved_apps { entries_of }
import ./catalogs/for_pages { shop_apps, shop_outline }

// Opening the page

// Its dots don't fly, which would take most of a long test's time.
pub fn open_still_tab() -> BrowserTab {
  tab = open_blank_tab()
  tab.set_reduced_motion(true)
  tab.visit("/")
  tab
}

// A tab in which these apps, given as CSV, and this outline are already saved.
pub fn open_catalog(apps: Str, outline: Outline, is_still: Bool = true) -> BrowserTab {
  tab = if is_still { open_still_tab() } else { open_tab("/") }
  store_apps(tab, apps)
  store_outline(tab, outline)
  tab.reload()
  tab
}

pub fn open_shop(changes: List<Change> = []) -> BrowserTab {
  open_catalog(shop_apps, shop_outline(changes), is_still: false)
}

// The browser's storage. The page takes these writes for another tab's.

// Apps that are given as CSV, in the form that the page saves them.
pub fn saved_form(apps: Str) -> Text { json.encode(entries_of(read_apps(apps))) }

pub fn store_apps(tab: BrowserTab, apps: Str) { tab.store_file("apps.json", saved_form(apps)) }

// Saves apps where an older version of the page did.
pub fn store_older_apps(tab: BrowserTab, apps: Str) { tab.store(:local, "apps", saved_form(apps)) }

pub fn store_outline(tab: BrowserTab, outline: Outline, is_heard: Bool = true) {
  tab.store(:unsent, "outline", json.encode(outline), is_heard: is_heard)
}

pub fn stored_outline(tab: BrowserTab) -> Outline? {
  json.try_decode<Outline>(try tab.stored(:unsent, "outline"))
}

// Each saved pin, as an app's id and a shelf.
pub fn pins(tab: BrowserTab) -> Text {
  outline = stored_outline(tab) else panic("it's readable")
  outline.pins.map((id, shelf) => "{id} {shelf}").sorted().join(", ")
}

// Using the page

// A row of the outline, by its category's id.
pub fn row(id: Int) -> Text { css(`[data-shelf="` + "{id}" + `"]`) }

pub fn open_app(tab: BrowserTab, name: Str) {
  tab.type("Find an app", name)
  tab.press("enter")
}

pub fn set_limit(tab: BrowserTab, typed: Str) {
  tab.type("Most apps on one shelf", typed)
  tab.press("enter")
}

// The Files dialog has to be open. `kind` is csv for apps, or json for an outline.
pub fn choose_file(tab: BrowserTab, kind: Str, text: Str) {
  tab.add_file("mine.{kind}", "text/plain", text.bytes)
  tab.type(css("input[accept*={kind}]"), "mine.{kind}")
  wait(1s)
}

// Reading the page

// Each row of the outline, as its name and its count.
pub fn outline_rows(tab: BrowserTab) -> Text {
  totals = tab.texts(css(".outline-row .count"))
  names = tab.texts(css(".outline-row .name"))
  List.filled_by(names.size, at => "{names[at]} {totals[at]}").join(", ")
}

// The shelves' labels in the picture, in the outline's order, which begins with the root.
pub fn planks(tab: BrowserTab) -> List<Text> { tab.texts(css(".plank")) }

// Just their counts.
pub fn counts(tab: BrowserTab) -> Text { tab.texts(css(".plank .count")).join(" ") }

// The findings, without their figures.
pub fn headlines(tab: BrowserTab) -> List<Text> { tab.texts(css(".finding strong")) }

// The apps and then the outline, as they'd be downloaded now.
pub fn downloads(tab: BrowserTab) -> List<Text> {
  earlier = tab.downloads().size
  tab.click("Files")
  tab.click("Download apps")
  tab.click("Download outline")
  tab.press("escape")
  tab.downloads()[earlier..].map(file => file.text())
}
