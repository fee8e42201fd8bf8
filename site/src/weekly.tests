// Helpers for page tests of an update, with the catalog of rules/weeks.
import json
import test_tabs { BrowserTab, css }
import ./rules/catalog_files { read_apps }
import ./rules/outline { Change }
import ./rules/weeks { last_week, weekly_outline }
import ./shop { choose_file, open_still_tab }
import ./state/catalog { Entry }

pub fn entries_of(file: Str) -> List<Entry> {
  read_apps(file)
    .map(it => Entry { id: it.id, name: it.name, description: it.description, tags: it.tags })
}

pub fn open_last_week(changes: List<Change> = []) -> BrowserTab {
  tab = open_still_tab()
  tab.store_file("apps.json", json.encode(entries_of(last_week)))
  tab.store(:unsent, "outline", json.encode(weekly_outline(changes)))
  tab.reload()
  tab
}

pub fn review(tab: BrowserTab, file: Str) {
  tab.click("Files")
  choose_file(tab, "csv", file)
}

pub fn show_group(tab: BrowserTab, label: Str) { tab.click(css("[role=tab]", showing: label)) }

// Each row of a group's list, as its cells with a bar between them.
pub fn listed(tab: BrowserTab, label: Str) -> List<Text> {
  show_group(tab, label)
  width = tab.count(css(".review thead th"))
  tab.texts(css(".review tbody tr[aria-rowindex] > *"))
    .chunks(width)
    .map(cells => cells.join(" | "))
}

pub fn groups(tab: BrowserTab) -> Text { tab.texts(css(".group-count")).join(", ") }

pub fn recounts(tab: BrowserTab) -> List<Text> { tab.texts(css(".recounts li")) }

pub fn appearing(tab: BrowserTab) -> List<Text> { tab.texts(css(".appearing li")) }

pub fn clearing(tab: BrowserTab) -> List<Text> { tab.texts(css(".clearing li")) }

// The counts in the picture, in the outline's order, which begins with Unsorted.
pub fn counts(tab: BrowserTab) -> Text { tab.texts(css(".plank .count")).join(" ") }

// The apps and then the outline, as they'd be downloaded now.
pub fn downloads(tab: BrowserTab) -> List<Text> {
  earlier = tab.downloads().size
  tab.click("Files")
  tab.click("Download apps")
  tab.click("Download outline")
  tab.press("escape")
  tab.downloads()[earlier..].map(file => file.text())
}
