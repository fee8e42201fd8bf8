import test_tabs { BoundingBox, BrowserTab, css, wait }
import ../rules/apps { App }
import ../rules/catalog_files { write_apps }
import ../rules/tree { Place }
import ../sample/sample_apps { sample_apps }
import ../sample/sample_outline { sample_outline }
import ../testing/catalogs/for_updates { last_week, this_week, weekly_outline }
import ../testing/page_helpers {
  counts, downloads, headlines, open_still_tab, store_apps, store_outline,
}
import ../testing/review_helpers {
  accept, appearing, clearing, groups, listed, open_last_week, recounts, review,
}

with test_tabs

test "a review lists what's new, gone, moved and edited, and what becomes of the shelves" {
  tab = open_last_week()
  review(tab, this_week)
  expect groups(tab) == "New 2, Gone 2, Moved 2, Edited 1, Unchanged 2"
  expect listed(tab, "New") == ["Hazel (h) | Unsorted", "Ivy (i) | Music"]
  expect listed(tab, "Gone") == ["Elm (e) | Pinned to Games | Stays Drop", "Gum (g) | Unsorted | "]
  expect listed(tab, "Moved") == [
    "Alder (a) | Games › Chess | Games | It lost “chess”, so Chess now refuses it. | Keep",
    "Cedar (c) | Music | Games | It gained #game, so Games now accepts it. | Keep",
  ]
  expect listed(tab, "Edited") == ["Dogwood (d) | Pinned to Music | tags"]
  expect recounts(tab) == ["Games 3 → 4 +1", "Games › Chess 1 → 0 −1"]
  expect appearing(tab) == ["Games is crowded", "Chess matches nothing"]
    and clearing(tab).is_empty()
}

type Exit = cancel | escape | reload

test "a review that's dropped changes nothing" {
  set_time_limit(120s)
  tab = open_last_week()
  before = downloads(tab)
  review(tab, this_week)
  expect tab.is_visible("Accept") and counts(tab) == "1 3 1 2"
  match each(Exit.all) {
    :cancel => tab.click("Cancel")
    :escape => tab.press("escape")
    :reload => tab.reload()
  }

  expect not tab.is_visible("Accept") and downloads(tab) == before and tab.is_disabled("Undo")
}

test "an app that comes back lands by its pin, and findings clear" {
  tab = open_last_week()
  review(tab, this_week)
  accept(tab)
  expect counts(tab) == "1 4 0 2"
  expect headlines(tab) == ["Games is crowded", "Chess matches nothing"]
  review(tab, last_week)
  expect listed(tab, "New") == ["Gum (g) | Unsorted", "Elm (e) | Pinned to Games"]
  expect recounts(tab) == ["Games 4 → 3 −1", "Games › Chess 0 → 1 +1"]
  expect clearing(tab) == ["Games is crowded", "Chess matches nothing"]
    and appearing(tab).is_empty()
}

test "the same apps in another order leave nothing to accept, and a cut-off file shows its losses" {
  tab = open_last_week()
  lines = last_week.lines().map(line => "{line}")
  review(tab, (lines[..1] + lines[1..].reversed()).join("\n"))
  expect tab.texts(css(".no-changes"))
    == ["All 7 apps are unchanged, so there's nothing to accept."]
  expect tab.texts(css(".review button")) == ["Close"]
  tab.click("Close")

  review(tab, lines[..3].join("\n"))
  expect groups(tab) == "New 0, Gone 5, Moved 0, Edited 0, Unchanged 2"
  expect tab.texts(css(".review .app-name")) == ["Dogwood", "Elm", "Cedar", "Fir", "Gum"]
}

test "an edited app says which of its parts changed" {
  tab = open_last_week()
  review(tab, last_week.replace("Birch,Solve mazes", "Beech,Mazes").replace("Tell", "Keep"))
  expect listed(tab, "Edited")
    == ["Beech (b) | Games | name, description", "Gum (g) | Unsorted | description"]
  expect tab.is_visible("No shelf's count would change.")
    and tab.is_visible("None would appear or clear.")
}

test "a review is worked out again when the outline or the apps change, and says so" {
  tab = open_last_week()
  review(tab, this_week)
  expect tab.count(css(".review .alert")) == 0
  if each(true, false) {
    music_first = weekly_outline([:move(3, Place { parent: 0, before: 1 })])
    store_outline(tab, music_first)
    wait(1s)
    expect groups(tab) == "New 2, Gone 2, Moved 1, Edited 2, Unchanged 2"
  } else {
    store_apps(tab, this_week.lines()[..4].join("\n"))
    wait(1s)
    expect groups(tab) == "New 4, Gone 0, Moved 0, Edited 0, Unchanged 3"
  }

  expect tab.has_text(css(".review .alert"), "this review has been worked out again")
}

test "a review fits on a phone" {
  tab = open_last_week()
  tab.resize(360, 740)
  review(tab, this_week)
  for group in ["New", "Gone", "Moved", "Edited"] {
    expect not listed(tab, group).is_empty()
    expect not tab.overflows_horizontally(css("html, .review, .review-body, .review-rows"))
  }

  accept(tab)
  expect counts(tab) == "1 4 0 2"
}

// Reviews an update of the sample's apps, once they've been opened as one's own.
fn review_sample(updated: [App]) -> BrowserTab {
  tab = open_still_tab()
  for apps in [sample_apps(), updated] { review(tab, write_apps(sample_outline(), apps)) }
  tab
}

fn is_within(inner: BoundingBox, outer: BoundingBox) -> Bool {
  outer.x <= inner.x
    and inner.x + inner.width <= outer.x + outer.width
    and outer.y <= inner.y
    and inner.y + inner.height <= outer.y + outer.height
}

// The first finding and the groups' counts show as the review opens, and the last shelf scrolls in.
fn expect_in_sight(tab: BrowserTab) {
  for (width, height) in [(1440, 900), (390, 800)] {
    tab.resize(width, height)
    body = tab.bounding_box(css(".review-body"))
    expect is_within(body, BoundingBox { x: 0.0, y: 0.0, width: F64(width), height: F64(height) })
    finding = tab.bounding_box(css(".appearing li:first-child"))
    expect is_within(finding, body)
      and is_within(finding, tab.bounding_box(css(".changed-findings")))
    expect tab.bounding_boxes(css(".group-count")).count(it => is_within(it, body)) == 5

    shelves = css(".changed-shelves")
    tab.scroll_by(css(".changed-shelves h3"), 0.0, 2000.0)
    last = tab.bounding_box(css(".recounts li:last-child"))
    expect is_within(last, body) and is_within(last, tab.bounding_box(shelves))
  }
}

test "many changed shelves don't push a finding or the groups' counts out of sight" {
  set_time_limit(120s)

  // Every 25th app goes, and 30 new ones crowd Learning.
  apps = sample_apps()
  kept = List.filled_by(2880, at => apps[at + at / 24])
  tab = review_sample(
    kept + List.filled_by(30, n => App("Tutor {n}", "Tutor {n}", "", ["learning"]))
  )
  expect groups(tab) == "New 30, Gone 120, Moved 0, Edited 0, Unchanged 2,880"
  expect appearing(tab) == ["Learning is crowded"] and recounts(tab).size >= 22
  expect tab.texts(css(".changed-shelves h3")) == ["{recounts(tab).size} shelves would change"]
  expect_in_sight(tab)
}

test "nor do many findings push out the counts or the shelves" {
  set_time_limit(120s)
  tab = review_sample(sample_apps().filter(app => app.tags.has("game")))
  expect appearing(tab).size + clearing(tab).size >= 12
  expect_in_sight(tab)
}
