// What the browser keeps: through reloads, crashes and a full disk, between tabs, and from older
// versions of the page. The scripts in test/ try the faults that a page test can't make.
import json
import test_tabs { BrowserTab, css, open_tab, wait }
import ../rules/conditions { Condition }
import ../rules/outline { Change, PinChanges }
import ../rules/saved_apps { Entry }
import ../rules/saved_outline { Pending, SavedOutline }
import ../testing/catalogs/for_pages { shop_outline, two_apps }
import ../testing/catalogs/for_splits { games_outline, ten_apps }
import ../testing/catalogs/for_updates { last_week, this_week, weekly_outline }
import ../testing/catalogs/one_app_per_shelf { bees_apps, bees_outline }
import ../testing/page_helpers {
  choose_file, counts, downloads, open_app, open_catalog, open_shop, open_still_tab, outline_rows,
  pins, planks, saved_form, set_limit, store_older_apps, store_outline, stored_outline,
}
import ../testing/review_helpers { accept, keep, open_last_week, review }

with test_tabs

// The apps

// It's 4,000 characters long, and only the last app's ends in "zugzwang".
fn long_description(number: Int) -> Text {
  ending = if number == 3000 { " zugzwang" } else { " checkmate" }
  "{number} {"Play chess against a friend or the clock. ".repeat(100)}"[..4000 - ending.size]
    + ending
}

test "3,000 apps with long descriptions are whole after a reload, in another tab and in the download" {
  set_time_limit(240s)
  by_word = games_outline([:add(0, "Zugzwang", Condition { all_of: [:word("zugzwang")] })])
  tab = open_catalog(ten_apps, by_word, is_still: false)
  lines = List.filled_by(3000, at => "{at + 1},App {at + 1},{long_description(at + 1)}")
  tab.click("Files")
  choose_file(tab, "csv", "id,name,description\n{lines.join("\n")}")
  accept(tab)
  expect tab.is_visible("Updated the apps.")
  sorted = "All apps 3,000, Games 0, Zugzwang 1"
  expect outline_rows(tab) == sorted
  tab.reload()
  expect outline_rows(tab) == sorted

  other = open_tab("/")
  expect outline_rows(other) == sorted
  other.click("Files")
  other.click("Download apps")
  downloaded = other.downloads()[0].text().lines().map(line => "{line}")
  expect downloaded.size == 3001 and downloaded[3000] == "{lines[2999]},,Zugzwang,no"
  expect every at in 0..2999 { downloaded[at + 1] == "{lines[at]},,Unsorted,no" }
}

// Each catalog has its own number of apps, which tells them apart on the page.
table Catalog | label: Str {
  sample      | "3,000 apps, all made up"
  older       | "10 apps"
  small       | "2 apps"
  large       | "3 apps"
}

// The large one is more than a browser keeps as text.
fn change_to(tab: BrowserTab, catalog: Catalog) {
  tab.click("Files")
  match catalog {
    :sample => {
      tab.click("Use the sample apps")
      tab.click("Use the sample")
    }
    :older => panic("only an older version saves these")
    :small => choose_file(tab, "csv", two_apps)
    :large => choose_file(tab, "csv", "{two_apps}Long,{"long".repeat(1_500_000)},\n")
  }

  if tab.is_visible("Accept") { accept(tab) }
}

test "whatever apps were there, a change reaches every tab and outlasts a crash, or changes nothing" {
  set_time_limit(480s)
  before = each(Catalog.sample, Catalog.older, Catalog.small)
  (wanted, is_full) = each(
    (Catalog.sample, false),
    (Catalog.sample, true),
    (Catalog.small, false),
    (Catalog.large, false),
    (Catalog.large, true),
  )
  if wanted == before { return }
  tab = open_still_tab()
  store_outline(tab, games_outline())
  if before == :older { store_older_apps(tab, ten_apps) }
  if before == :small { change_to(tab, before) }
  other = open_still_tab()
  text_on_disk = tab.stored(:local, "apps")

  tab.set_storage_full(is_full)
  change_to(tab, wanted)
  is_refused = is_full and wanted != :sample
  expect (tab.count(css(".alert", showing: "no room")) == 1) == is_refused
  expected = if is_refused { before.label } else { wanted.label }

  // Tabs tell each other of a file by saving a text, which they can't if there's no room at all.
  if is_full and before == :small and wanted == :sample { other.reload() }
  wait(1s)
  expect [tab, other].all(it => it.texts(css(".source")) == [expected])
  tab.reload()
  expect tab.texts(css(".source")) == [expected]

  // A crash takes back the last minute's writes of text.
  if is_full { return }
  tab.store(:local, "apps", text_on_disk, is_heard: false)
  tab.reload()
  expect tab.texts(css(".source")) == [expected]
}

test "over the sample, a file that there's no room for is refused at once" {
  tab = open_tab("/")
  tab.click("Files")
  tab.set_storage_full(true)
  choose_file(tab, "csv", two_apps)
  expect tab.texts(css(".alert")) == ["mine.csv wasn't opened. This browser has no room for it."]
  expect tab.texts(css(".source")) == ["3,000 apps, all made up"]
}

// The outline

// One change to each part of an outline.
const unheard: List<Change> = [:remove(3), :pin("Pantry", 1), :set_shelf_limit(7)]

test "no change, Undo or Redo overwrites what another tab has saved and this one hasn't shown" {
  set_time_limit(120s)
  tab = open_shop()
  for theirs in unheard {
    for attempt in ["change", "Undo", "Redo"] {
      store_outline(tab, shop_outline())
      tab.reload()
      set_limit(tab, "20")
      set_limit(tab, "30")
      tab.click("Undo")
      other = shop_outline([:set_shelf_limit(20), theirs])
      store_outline(tab, other, is_heard: false)
      if attempt == "change" { set_limit(tab, "40") } else { tab.click(attempt) }
      expect tab.is_visible("Another tab has changed the outline. Have a look, and try again.")
      expect stored_outline(tab) == other and tab.is_disabled("Undo") and tab.is_disabled("Redo")
    }
  }
}

// Updates

test "an update that the browser can't keep leaves the review open, and can be tried again" {
  set_time_limit(120s)
  tab = open_last_week()
  before = downloads(tab)
  review(tab, this_week)
  keep(tab, "Cedar")
  tab.set_storage_full(true)
  accept(tab)
  expect tab.texts(css("[role=alert]"))
    == ["This browser couldn't keep the update, so nothing has changed. It may have no room."]
  expect tab.is_checked("Keep Cedar where it is") and counts(tab) == "1 3 1 2"
  other = open_still_tab()
  expect downloads(other) == before
  if each(true, false) {
    tab.set_storage_full(false)
    accept(tab)
    expect [tab, other].all(it => counts(it) == "1 3 0 3") and pins(tab) == "c 3, d 3, e 1"
  } else {
    tab.reload()
    expect tab.browser_messages().is_empty() and downloads(tab) == before
  }
}

test "an edit that the browser had no room for isn't lost to an update" {
  tab = open_last_week()
  tab.set_storage_full(true)
  set_limit(tab, "50")
  review(tab, this_week)
  keep(tab, "Cedar")
  accept(tab)
  expect tab.has_text(css(".review .alert"), "couldn't keep the update")
  tab.set_storage_full(false)
  accept(tab)
  expect stored_outline(tab) == weekly_outline([:set_shelf_limit(50), :pin("c", 3)])
}

test "if a tab was closed in the middle of an update, its pins count just if its apps were saved" {
  set_time_limit(120s)
  tab = open_last_week()
  review(tab, this_week)
  were_saved = each(true, false)
  if were_saved { accept(tab) }
  file_name = if were_saved { tab.stored_file("apps.json")?.name else "" } else { "never saved" }
  pending = Pending { file_name, changes: PinChanges { made: Map.of_pairs([("c", 3)]) } }
  left = SavedOutline { ..SavedOutline(weekly_outline()), pending }
  tab.store(:unsent, "outline", json.encode(left), is_heard: false)
  tab.reload()
  expect counts(tab) == if were_saved { "1 3 0 3" } else { "1 3 1 2" }

  // Nor does the next update lose them, or bring them in.
  review(tab, if were_saved { last_week } else { this_week })
  accept(tab)
  wait(5s)
  expect counts(tab) == if were_saved { "1 3 1 2" } else { "1 4 0 2" }
  expect pins(tab) == if were_saved { "c 3, d 3, e 1" } else { "d 3, e 1" }
  expect tab.stored(:unsent, "outline") == stored_outline(tab).map(it => json.encode(it))
}

// What can't be read

test "saved apps that can't be read give way to the sample, with a warning" {
  tab = open_shop()
  tab.store_file("apps.json", `[{"id":"cut short`)
  tab.reload()
  expect tab.has_text(css(".alert"), "can't be read, so the sample is shown in its place")
  expect tab.texts(css(".source")) == ["3,000 apps, all made up"]
}

test "saved work that can't be read is reported" {
  tab = open_shop()
  expect tab.count(css(".alert")) == 0
  tab.store(:unsent, "outline", "[")
  tab.reload()
  expect tab.has_text(css(".alert"), "can't be read")
}

test "if only the outline was cut short, the sample's takes its place, and can be swept" {
  tab = open_catalog(bees_apps, bees_outline())
  tab.store(:unsent, "outline", json.encode(bees_outline())[..40])
  tab.reload()
  expect tab.has_text(css(".alert"), "Some of what was saved in this browser can't be read")
  expect tab.texts(css(".source")) == ["4 apps"]
  expect planks(tab).filter(it => not it.contains(" 0")) == ["Unsorted 3", "Tools 1"]
  tab.click("Delete empty categories")
  expect tab.count(css(".going li")) == 30 and tab.is_enabled("Delete 30 categories")
}

test "an older version's apps don't stand in for a file that was cut short, and count once it's gone" {
  tab = open_catalog(bees_apps, bees_outline())
  store_older_apps(tab, "name,tags\nElm,bees")
  tab.store_file("apps.json", saved_form(bees_apps)[..40])
  tab.reload()
  expect tab.texts(css(".source")) == ["3,000 apps, all made up"]
  expect tab.has_text(css(".alert"), "so the sample is shown in its place")
  tab.click("Delete empty categories")
  expect tab.has_text(css(".sweep"), "Your saved apps can't be read")

  tab.store_file("apps.json", none)
  tab.reload()
  expect outline_rows(tab) == "All apps 1, Bees 1, Honey 0, Knitting 0"
  expect tab.count(css(".alert")) == 0
  tab.click("Delete empty categories")
  expect tab.texts(css(".going li")) == ["Bees › Honey", "Knitting"]
}

// What older versions saved

test "what an older version saved still opens, and doesn't come back once it's replaced" {
  tab = open_tab("/")
  store_older_apps(tab, ten_apps)
  store_outline(tab, games_outline([:pin("Dice", 1)]))
  tab.reload()
  expect planks(tab) == ["Unsorted 7", "Games 3"]
  open_app(tab, "Dice")
  expect tab.texts(css(".home")) == ["Pinned to Games"]

  tab.click("Files")
  tab.click("Use the sample apps")
  tab.click("Use the sample")
  tab.reload()
  expect tab.texts(css(".source")) == ["3,000 apps, all made up"]
}

test "terms that an older version saved in another spelling keep their apps, and can be saved over" {
  old_terms = Condition { all_of: [:word("\u{fe0f}rain"), :tag("me\u{301}te\u{301}o")] }
  tab = open_shop([:add(0, "Weather", old_terms)])
  drizzle = Entry {
    id: "1",
    name: "Drizzle",
    description: "☂\u{fe0f}Rain",
    tags: ["me\u{301}te\u{301}o"],
  }

  tab.store_file("apps.json", none)
  tab.store(:local, "apps", json.encode([drizzle]))
  tab.reload()
  expect outline_rows(tab).ends_with("Weather 1")
  set_limit(tab, "7")
  new_terms = Condition { all_of: [:word("rain"), :tag("météo")] }
  expect stored_outline(tab) == shop_outline([:add(0, "Weather", new_terms), :set_shelf_limit(7)])
}

test "apps and outlines that were saved with several tags as one still load" {
  clean: List<Change> = [:add(0, "Clean", Condition { none_of: [:tag("ads, tracking")] })]
  tab = open_shop(clean)
  alder = Entry { id: "a", name: "Alder", description: "", tags: ["game #board"] }
  tab.store_file("apps.json", json.encode([alder]))
  tab.reload()
  expect outline_rows(tab) == "All apps 1, Games 1, Board 1, Chess 0, Audio 0, Podcasts 0, Clean 0"
  expect tab.count(css(".alert")) == 0
  set_limit(tab, "7")
  expect stored_outline(tab) == shop_outline(clean + [:set_shelf_limit(7)])
  review(tab, downloads(tab)[0])
  expect tab.is_visible("The 1 app is unchanged, so there's nothing to accept.")
}
