import test_tabs { BrowserTab, css, open_tab, wait }
import ../rules/conditions { Condition }
import ../testing/catalogs/for_sweeps {
  dogwood_alone, dogwood_in_office, podcasts_above_music, sweep_apps, sweep_outline,
}
import ../testing/catalogs/one_app_per_shelf { bees_apps, bees_outline }
import ../testing/page_helpers {
  choose_file, counts, downloads, headlines, open_catalog, open_still_tab, outline_rows,
  store_outline, stored_outline,
}
import ../testing/review_helpers { accept, review }

with test_tabs

const offer = "Delete empty categories"

fn ask(tab: BrowserTab) { tab.click(offer) }

fn confirm(tab: BrowserTab) {
  tab.click(css(".sweep .danger"))
  wait(1s)
}

fn headings(tab: BrowserTab) -> List<Text> { tab.texts(css(".sweep h3")) }

fn going(tab: BrowserTab) -> List<Text> { tab.texts(css(".going li")) }

fn staying(tab: BrowserTab) -> List<Text> { tab.texts(css(".staying li")) }

const three: List<Text> = ["Games › Cards", "Office", "Office › Fax"]

const podcasts: List<Text> = [
  "Podcasts It's starved.",
  "Podcasts › News It's under Podcasts, which is starved.",
]

test "the lists say what would go and what stays, and Cancel or Escape changes nothing" {
  set_time_limit(120s)
  tab = open_catalog(sweep_apps, sweep_outline())
  before = downloads(tab)
  expect headlines(tab)
    == ["Podcasts is starved", "Cards matches nothing", "Office matches nothing"]
  ask(tab)
  expect headings(tab) == ["3 categories would go", "2 categories would stay"]
  expect going(tab) == three and staying(tab) == podcasts
  expect tab.texts(css(".sweep button")) == ["Cancel", "Delete 3 categories"]
  if each(true, false) { tab.click("Cancel") } else { tab.press("escape") }
  expect tab.count(css(".sweep")) == 0 and downloads(tab) == before and tab.is_disabled("Undo")
}

test "confirming deletes them in one step, moves no app, and leaves nothing more to confirm" {
  set_time_limit(120s)
  tab = open_catalog(sweep_apps, sweep_outline())
  before = downloads(tab)
  ask(tab)
  confirm(tab)
  expect tab.is_visible("Deleted 3 empty categories.") and tab.count(css(".sweep")) == 0
  expect outline_rows(tab) == "All apps 4, Games 2, Chess 1, Music 1, Radio 1, Podcasts 0, News 0"
  expect counts(tab) == "1 1 1 0 1 0 0" and headlines(tab) == ["Podcasts is starved"]
  expect stored_outline(tab) == sweep_outline([:remove(3), :remove(8)])
  after = downloads(tab)
  expect after[0] == before[0]

  tab.click("Undo")
  expect downloads(tab) == before and tab.is_disabled("Undo")
  tab.click("Redo")
  tab.reload()
  expect downloads(tab) == after

  ask(tab)
  expect headings(tab) == ["None would go", "2 categories would stay"]
  expect going(tab).is_empty() and staying(tab) == podcasts
  expect tab.texts(css(".sweep button")) == ["Close"]
}

test "the lists follow another tab's outline, even until none is empty" {
  tab = open_catalog(sweep_apps, sweep_outline())
  ask(tab)
  store_outline(tab, sweep_outline([podcasts_above_music]))
  wait(1s)
  expect going(tab) == three
  expect staying(tab)
    == ["Music It's starved.", "Music › Radio It's under Music, which is starved."]

  store_outline(tab, sweep_outline([:remove(3), :remove(6), :remove(8)]))
  wait(1s)
  expect tab.texts(css(".sweep :is(h3, p, li, button)"))
    == ["None would go", "No category is empty now.", "Close"]
}

test "the lists follow another tab's update" {
  set_time_limit(120s)
  tab = open_catalog(sweep_apps, sweep_outline())
  ask(tab)
  other = open_still_tab()
  review(other, dogwood_in_office)
  accept(other)
  expect going(tab) == ["Games › Cards", "Office › Fax"]
  confirm(tab)
  expect tab.is_visible("Deleted 2 empty categories.")
  expect [tab, other].all(it => outline_rows(it).ends_with("News 0, Office 1"))
  expect downloads(tab)[0].contains("d,Dogwood,Take notes,office,Office,no")
}

test "nothing is deleted from an outline that this tab hasn't shown" {
  tab = open_catalog(sweep_apps, sweep_outline())
  ask(tab)
  changed = sweep_outline([:redefine(3, "Mazes", Condition { all_of: [:word("mazes")] })])
  store_outline(tab, changed, is_heard: false)
  confirm(tab)
  expect tab.has_text(css(".toasts"), "have changed, so nothing was deleted")
  expect stored_outline(tab) == changed and going(tab) == ["Office", "Office › Fax"]
  confirm(tab)
  expect stored_outline(tab) == changed.after(:remove(8))
}

test "every category can go, and Undo brings them back before it undoes the update" {
  set_time_limit(120s)
  tab = open_catalog(sweep_apps, sweep_outline())
  before = downloads(tab)
  review(tab, dogwood_alone)
  accept(tab)
  updated = downloads(tab)
  ask(tab)
  expect headings(tab) == ["9 categories would go"]
    and going(tab) == [
      "Games", "Games › Chess", "Games › Cards", "Music", "Music › Radio", "Podcasts",
      "Podcasts › News", "Office", "Office › Fax",
    ]
  confirm(tab)
  expect counts(tab) == "1" and headlines(tab).is_empty() and not tab.is_visible(offer)

  // The focus was on a button that has gone, and the keys still work.
  tab.press("ctrl+z")
  expect downloads(tab) == updated and tab.is_visible(offer)
  tab.click("Undo")
  wait(1s)
  expect downloads(tab) == before
}

test "a gone app's pin keeps its shelf, and is still there afterward" {
  tab = open_catalog(sweep_apps, sweep_outline([:pin("gone", 9)]))
  ask(tab)
  reason = "An app that isn't in this catalog is pinned to it, or under it."
  expect going(tab) == ["Games › Cards"]
  expect staying(tab) == podcasts + ["Office {reason}", "Office › Fax {reason}"]
  confirm(tab)
  expect tab.is_visible("Deleted 1 empty category.")
  expect stored_outline(tab) == sweep_outline([:pin("gone", 9), :remove(3)])
}

test "it isn't offered for a finding that isn't about an empty category" {
  tab = open_catalog(sweep_apps, sweep_outline([:remove(3), :remove(7), :remove(8), :pin("d", 6)]))
  expect headlines(tab) == ["Podcasts is starved"] and not tab.is_visible(offer)
}

test "in the sample, only Fax goes" {
  tab = open_tab("/")
  ask(tab)
  expect going(tab) == ["Messaging › Fax"]
  confirm(tab)
  expect tab.is_visible("Deleted 1 empty category.")
}

const cannot_read = "Your saved apps can't be read"

fn try_to_delete(tab: BrowserTab) {
  ask(tab)
  if tab.count(css(".sweep .danger")) > 0 { confirm(tab) }
}

test "nothing is deleted while the sample stands in for apps that were cut short, until others are opened" {
  set_time_limit(120s)
  tab = open_catalog(bees_apps, bees_outline())
  tab.store_file("apps.json", `[{"id":"a","name":"Ald`)
  tab.reload()
  try_to_delete(tab)
  expect stored_outline(tab) == bees_outline()
  expect tab.has_text(css(".sweep"), cannot_read) and going(tab).is_empty()
  tab.click("Close")

  tab.click("Files")
  choose_file(tab, "csv", "id,name,description,tags\na,Alder,Track hives,bees")
  ask(tab)
  expect going(tab) == ["Bees › Honey", "Knitting"] and not tab.has_text(css(".sweep"), cannot_read)
  confirm(tab)
  expect stored_outline(tab) == bees_outline([:remove(2), :remove(3)])
}
