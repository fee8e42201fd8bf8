// What the page calls a shelf, when a category has the root's name or one that can't be seen.
import json
import test_tabs { BrowserTab, css, role, wait }
import ./rules/conditions { Condition }
import ./rules/outline { Outline }
import ./rules/tree { Tree }
import ./rules/tree { Tree }
import ./testing/catalogs/one_app_per_shelf { bees_apps, bees_outline }
import ./testing/outlines { outline_of }
import ./testing/page_helpers { choose_file, downloads, open_app, open_catalog, pins, planks, row }
import ./testing/review_helpers { accept, keep, listed, review }

with test_tabs

fn shelves_in_list(tab: BrowserTab) -> List<Text> {
  tab.click(role(:tab, "List"))
  shelves = tab.texts(css("tbody td:nth-child(3)"))
  tab.click(role(:tab, "Shelves"))
  shelves
}

fn shelves_in_download(tab: BrowserTab) -> List<Text> {
  downloads(tab)[0].lines()[1..].map(line => "{line.split(',').list()[4]}")
}

test "while a top category is called Unsorted, the root has another name" {
  set_time_limit(120s)
  tab = open_catalog(bees_apps, bees_outline())
  tab.click("New category")
  tab.type("Name", "Unsorted")
  expect tab.texts(css(".flow-card .ends")) == ["Unsorted (no category) → Unsorted 1 app"]
  tab.click("Save")
  expect planks(tab)
    == ["Unsorted (no category) 0", "Bees 1", "Honey 1 in Bees", "Knitting 1", "Unsorted 1"]
  tab.click(row(0))
  expect tab.texts(css(".counts div"))[0] == "0 unsorted (no category)"

  open_app(tab, "Cedar")
  expect tab.texts(css(".pin-controls option"))
    == ["Unsorted (no category)", "Bees", "Bees › Honey", "Knitting", "Unsorted"]
  tab.type("Shelf to pin it to", "Unsorted (no category)")
  tab.click("Pin")
  expect tab.texts(css(".home")) == ["Pinned to Unsorted (no category)"]
  for _ in 0..2 {
    expect planks(tab)
      == ["Unsorted (no category) 1", "Bees 1", "Honey 1 in Bees", "Knitting 0", "Unsorted 1"]
    expect shelves_in_list(tab) == ["Bees", "Honey", "Unsorted (no category)", "Unsorted"]
    expect shelves_in_download(tab)
      == ["Bees", "Bees › Honey", "Unsorted (no category)", "Unsorted"]
    tab.reload()
  }

  tab.click(row(4))
  tab.click("Edit")
  tab.type("Name", "Other")
  tab.click("Save")
  expect planks(tab) == ["Unsorted 1", "Bees 1", "Honey 1 in Bees", "Knitting 0", "Other 1"]
}

test "the preview of deleting a top category called Unsorted tells it from the root" {
  tab = open_catalog(bees_apps, bees_outline([
    :add(0, "Unsorted", Condition {}),
    :pin("c", 0),
    :set_shelf_limit(1),
  ]))
  tab.click(row(4))
  tab.click("Delete")
  expect tab.texts(css(".flow-card .ends")) == ["Unsorted → Unsorted (no category) 1 app"]
  expect tab.texts(css(".consequences li")) == ["Unsorted (no category) would be crowded."]
}

test "a lower category called Unsorted is named in full, and the root keeps its name" {
  set_time_limit(120s)
  tab = open_catalog(bees_apps, bees_outline())
  tab.click(row(1))
  tab.click("Add inside")
  tab.type("Name", "Unsorted")
  tab.click("Save")
  tab.click(row(0))
  expect shelves_in_download(tab) == ["Bees › Unsorted", "Bees › Honey", "Knitting", "Unsorted"]
  expect shelves_in_list(tab) == ["Bees › Unsorted", "Honey", "Knitting", "Unsorted"]

  review(tab, bees_apps.replace("knitting", "tool"))
  expect listed(tab, "Moved")
    == ["Cedar (c) | Knitting | Unsorted | It lost #knitting, so Knitting now refuses it. | Keep"]
  keep(tab, "Cedar")
  accept(tab)
  expect pins(tab) == "c 3"
}

test "a shelf can be split on the tag unsorted" {
  set_time_limit(120s)
  outline = outline_of([:set_shelf_limit(2)])
  tab = open_catalog("name,tags\nAlder,unsorted\nBirch,unsorted\nCedar,tool\nDogwood,", outline)
  tab.click(row(0))
  tab.click(css(".offer:first-of-type header button"))
  wait(1s)
  expect planks(tab) == ["Unsorted (no category) 2", "Unsorted 2"]
  tab.reload()
  expect planks(tab) == ["Unsorted (no category) 2", "Unsorted 2"]
}

test "the preview of moving a category called Unsorted to the top tells it from the root" {
  set_time_limit(120s)
  tab = open_catalog(bees_apps, bees_outline([
    :set_shelf_limit(1),
    :add(1, "Unsorted", Condition {}),
  ]))
  tab.click(row(4))
  tab.click("Move")
  tab.click("Out")
  expect tab.texts(css(".consequences li"))
    == ["Knitting would be starved.", "Unsorted would be crowded."]
  expect tab.texts(css(".flow-card .ends")) == [
    "Bees › Unsorted → Bees 1 app",
    "Knitting → Unsorted 1 app",
    "Unsorted (no category) → Unsorted 1 app",
  ]
  tab.click("Move it")
  expect planks(tab)
    == ["Unsorted (no category) 0", "Bees 1", "Honey 1 in Bees", "Unsorted 2", "Knitting 0"]
  tab.click("Undo")
  expect planks(tab)[0] == "Unsorted 1"
}

test "a category whose name is a space is shown as Unnamed, and keeps its name" {
  tab = open_catalog(bees_apps, Outline(Tree()))
  blank = bees_outline([:redefine(1, " ", Condition.tagged("bees"))])
  tab.click("Files")
  choose_file(tab, "json", json.encode(blank))
  expect planks(tab) == ["Unsorted 1", "Unnamed 1", "Honey 1 in Unnamed", "Knitting 1"]
  expect shelves_in_download(tab) == ["Unnamed", "Unnamed › Honey", "Knitting", "Unsorted"]
  expect json.try_decode<Outline>(downloads(tab)[1]) == blank
}
