import test_tabs { BrowserTab, css, wait }
import ../rules/outline { Change, PinChanges }
import ../rules/tree { Place }
import ../testing/catalogs/for_updates { this_week, weekly_outline }
import ../testing/page_helpers {
  counts, downloads, open_still_tab, pins, set_limit, store_outline, stored_outline,
}
import ../testing/review_helpers {
  accept, appearing, groups, hand_pin, keep, listed, open_last_week, recounts, review, show_group,
}

with test_tabs

const music_first = Change.move(3, Place { parent: 0, before: 1 })

test "a kept app is still listed as moved, and the shelves and the findings follow" {
  tab = open_last_week()
  review(tab, this_week)
  keep(tab, "Cedar")
  expect groups(tab) == "New 2, Gone 2, Moved 2, Edited 1, Unchanged 2"
  expect listed(tab, "Moved")[1]
    .starts_with("Cedar (c) | Music | Pinned to Music instead of Games |")
  expect recounts(tab) == ["Games › Chess 1 → 0 −1", "Music 2 → 3 +1"]
  expect appearing(tab) == ["Chess matches nothing"]

  keep(tab, "Cedar")
  expect recounts(tab) == ["Games 3 → 4 +1", "Games › Chess 1 → 0 −1"]
  tab.click("Keep all")
  expect recounts(tab) == ["Games 3 → 2 −1", "Music 2 → 3 +1"] and appearing(tab).is_empty()
  tab.click("Keep none")
  accept(tab)
  expect stored_outline(tab) == weekly_outline()
}

test "choices don't outlast their review" {
  tab = open_last_week()
  review(tab, this_week)
  keep(tab, "Cedar")
  tab.click("Cancel")
  review(tab, this_week)
  expect recounts(tab) == ["Games 3 → 4 +1", "Games › Chess 1 → 0 −1"]
}

test "when another tab changes the outline, only the choices that still apply are kept" {
  set_time_limit(120s)
  tab = open_last_week()
  review(tab, this_week)
  for name in ["Alder", "Cedar"] { keep(tab, name) }
  store_outline(tab, weekly_outline([music_first]))
  wait(1s)
  expect tab.has_text(css(".review .alert"), "have changed")
  expect tab.texts(css(".review .app-name")) == ["Alder"]
    and tab.is_checked("Keep Alder where it is")
  expect listed(tab, "Edited")
    == ["Cedar (c) | Music | tags", "Dogwood (d) | Pinned to Music | tags"]
  if each(true, false) {
    accept(tab)
    expect counts(tab) == "1 3 2 1" and pins(tab) == "a 2, d 3, e 1"
  } else {
    store_outline(tab, weekly_outline())
    wait(1s)
    show_group(tab, "Moved")
    expect not tab.is_checked("Keep Cedar where it is")
    expect tab.has_text(css(".review .alert"), "That has happened 2 times.")
  }
}

test "a review isn't accepted over an outline that it hasn't shown" {
  tab = open_last_week()
  review(tab, this_week)
  store_outline(tab, weekly_outline([music_first]), is_heard: false)
  accept(tab)
  expect tab.is_visible("Another tab has made a change. Have a look, and accept again.")
  expect tab.has_text(css(".review .alert"), "have changed")
  expect groups(tab) == "New 2, Gone 2, Moved 1, Edited 2, Unchanged 2"
  accept(tab)
  expect counts(tab) == "1 3 3 0"
}

fn update_with_choices(tab: BrowserTab) {
  review(tab, this_week)
  keep(tab, "Cedar")
  hand_pin(tab, "Elm", "Hazel")
  accept(tab)
}

fn press(tab: BrowserTab, button: Str) {
  tab.click(button)
  wait(1s)
}

test "an update is one step among the outline's edits, and Undo brings back the apps and the pins" {
  set_time_limit(120s)
  tab = open_last_week([:pin("f", 1)])
  other = open_still_tab()
  last = downloads(tab)
  update_with_choices(tab)
  updated = downloads(tab)
  set_limit(tab, "5")
  press(tab, "Undo")
  expect downloads(tab) == updated
  press(tab, "Undo")
  expect downloads(tab) == last and tab.is_disabled("Undo")
  press(tab, "Redo")
  expect downloads(tab) == updated and counts(other) == "0 4 0 3"
  press(tab, "Undo")
  tab.reload()
  expect downloads(tab) == last and downloads(other) == last
}

test "if the browser can't keep the old apps, Undo changes nothing, and can be tried again" {
  set_time_limit(120s)
  tab = open_last_week()
  update_with_choices(tab)
  updated = downloads(tab)
  tab.set_storage_full(true)
  press(tab, "Undo")
  expect tab.has_text(
    css(".toasts"),
    "couldn't keep the apps and their pins, so the update wasn't undone",
  )
  expect downloads(tab) == updated and downloads(open_still_tab()) == updated
  expect tab.is_disabled("Redo")
  tab.set_storage_full(false)
  press(tab, "Undo")
  expect counts(tab) == "1 3 1 2" and pins(tab) == "d 3, e 1"
}

test "once the apps are replaced another way, Undo and Redo stop short of an update" {
  set_time_limit(240s)
  tab = open_last_week()
  set_limit(tab, "4")
  update_with_choices(tab)
  set_limit(tab, "5")
  onward = each("Undo", "Redo")
  if onward == "Redo" {
    for _ in 0..3 { press(tab, "Undo") }
  }

  if each(true, false) {
    tab.click("Files")
    tab.click("Use the sample apps")
    tab.click("Use the sample")
    tab.click("Close")
  } else {
    other = open_still_tab()
    review(other, "id,name,tags\nz,Zelkova,")
    accept(other)
  }

  source = tab.texts(css(".source"))
  expect source != ["7 apps"]
  press(tab, onward)
  expect tab.value("Most apps on one shelf") == "4" and tab.is_disabled(onward)
  expect tab.texts(css(".source")) == source
}
