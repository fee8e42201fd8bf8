// What page tests of an update need: to begin a review, read it, make its choices and accept it.
import test_tabs { BrowserTab, css, wait }
import ../rules/outline { Change }
import ./catalogs/for_updates { last_week, weekly_outline }
import ./page_helpers { choose_file, open_catalog }

pub fn open_last_week(changes: List<Change> = []) -> BrowserTab {
  open_catalog(last_week, weekly_outline(changes))
}

pub fn review(tab: BrowserTab, file: Str) {
  tab.click("Files")
  choose_file(tab, "csv", file)
}

pub fn show_group(tab: BrowserTab, label: Str) { tab.click(css("[role=tab]", showing: label)) }

// Each row of a group's list, as its cells with a bar between them.
pub fn listed(tab: BrowserTab, label: Str) -> List<Text> {
  show_group(tab, label)
  width = tab.count(css(".review thead th"))
  tab.texts(css(".review tbody tr[aria-rowindex] > *"))
    .chunks(width)
    .map(cells => cells.join(" | "))
}

pub fn groups(tab: BrowserTab) -> Text { tab.texts(css(".group-count")).join(", ") }

pub fn recounts(tab: BrowserTab) -> List<Text> { tab.texts(css(".recounts li")) }

pub fn appearing(tab: BrowserTab) -> List<Text> { tab.texts(css(".appearing li")) }

pub fn clearing(tab: BrowserTab) -> List<Text> { tab.texts(css(".clearing li")) }

// Ticks a moved app's box, or clears it.
pub fn keep(tab: BrowserTab, name: Str) {
  show_group(tab, "Moved")
  tab.click("Keep {name} where it is")
}

pub fn hand_pin(tab: BrowserTab, donor: Str, heir: Str) {
  show_group(tab, "Gone")
  tab.type("Hand the pin of {donor} to", heir)
  tab.press("enter")
}

pub fn accept(tab: BrowserTab) {
  tab.click("Accept")
  wait(1s)
}
