// Helpers for page tests of an update, with the catalog of rules/weeks.
import json
import test_tabs { BrowserTab, css }
import ./rules/catalog_files { read_apps }
import ./rules/outline { Change, Outline }
import ./shop { choose_file, open_still_tab }
import ./state/catalog { Entry, entries_of }
import ./testing/catalogs/for_updates { last_week, weekly_outline }

pub fn entries_in(file: Str) -> List<Entry> { entries_of(read_apps(file)) }

pub fn open_last_week(changes: List<Change> = []) -> BrowserTab {
  tab = open_still_tab()
  tab.store_file("apps.json", json.encode(entries_in(last_week)))
  tab.store(:unsent, "outline", json.encode(weekly_outline(changes)))
  tab.reload()
  tab
}

pub fn review(tab: BrowserTab, file: Str) {
  tab.click("Files")
  choose_file(tab, "csv", file)
}

pub fn show_group(tab: BrowserTab, label: Str) { tab.click(css("[role=tab]", showing: label)) }

// Each row of a group's list, as its cells with a bar between them.
pub fn listed(tab: BrowserTab, label: Str) -> List<Text> {
  show_group(tab, label)
  width = tab.count(css(".review thead th"))
  tab.texts(css(".review tbody tr[aria-rowindex] > *"))
    .chunks(width)
    .map(cells => cells.join(" | "))
}

pub fn groups(tab: BrowserTab) -> Text { tab.texts(css(".group-count")).join(", ") }

pub fn recounts(tab: BrowserTab) -> List<Text> { tab.texts(css(".recounts li")) }

pub fn appearing(tab: BrowserTab) -> List<Text> { tab.texts(css(".appearing li")) }

pub fn clearing(tab: BrowserTab) -> List<Text> { tab.texts(css(".clearing li")) }

// The counts in the picture, in the outline's order, which begins with Unsorted.
pub fn counts(tab: BrowserTab) -> Text { tab.texts(css(".plank .count")).join(" ") }

// The apps and then the outline, as they'd be downloaded now.
pub fn downloads(tab: BrowserTab) -> List<Text> {
  earlier = tab.downloads().size
  tab.click("Files")
  tab.click("Download apps")
  tab.click("Download outline")
  tab.press("escape")
  tab.downloads()[earlier..].map(file => file.text())
}

// Ticks a moved app's box, or clears it.
pub fn keep(tab: BrowserTab, name: Str) {
  show_group(tab, "Moved")
  tab.click("Keep {name} where it is")
}

pub fn hand_pin(tab: BrowserTab, donor: Str, heir: Str) {
  show_group(tab, "Gone")
  tab.type("Hand the pin of {donor} to", heir)
  tab.press("enter")
}

pub fn stored_outline(tab: BrowserTab) -> Outline? {
  json.try_decode<Outline>(try tab.stored(:unsent, "outline"))
}

// Each saved pin, as an app's id and a shelf.
pub fn pins(tab: BrowserTab) -> Text {
  outline = stored_outline(tab) else panic("it's readable")
  outline.pins.map((id, shelf) => "{id} {shelf}").sorted().join(", ")
}
