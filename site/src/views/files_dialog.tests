import csv
import json
import test_tabs { BrowserTab, css, open_tab, role, wait }
import ../rules/conditions { Condition }
import ../testing/catalogs/for_pages { shop_outline, shop_rows }
import ../testing/catalogs/for_splits { games_outline, ten_apps }
import ../testing/outlines { outline_of }
import ../testing/page_helpers {
  choose_file, downloads, open_app, open_catalog, open_shop, open_still_tab, outline_rows, planks,
  row, store_older_apps, store_outline,
}
import ../testing/review_helpers { accept, review }

with test_tabs

const two_apps = "name,description,tags\nKingside,Play chess,game\nHum,,audio\n"

test "someone's own apps are sorted by the outline, and keep their pins" {
  tab = open_shop([:pin("Kingside", 5)])
  tab.click("Files")
  choose_file(tab, "csv", two_apps)
  accept(tab)
  expect tab.is_visible("Updated the apps.")
  tab.reload()
  expect outline_rows(tab) == "All apps 2, Games 0, Board 0, Chess 0, Audio 1, Podcasts 1"
}

test "over the sample, a file opens at once" {
  tab = open_tab("/")
  tab.click("Files")
  choose_file(tab, "csv", two_apps)
  expect tab.is_visible("Sorted 2 apps.") and tab.texts(css(".source")) == ["2 apps"]
}

// It's 4,000 characters long, and only the last app's ends in "zugzwang".
fn long_description(number: Int) -> Text {
  ending = if number == 3000 { " zugzwang" } else { " checkmate" }
  "{number} {"Play chess against a friend or the clock. ".repeat(100)}"[..4000 - ending.size]
    + ending
}

test "3,000 apps with long descriptions are whole after a reload, in another tab and in the download" {
  set_time_limit(240s)
  outline = games_outline([:add(0, "Zugzwang", Condition { all_of: [:word("zugzwang")] })])
  tab = open_catalog(ten_apps, outline, is_still: false)
  lines = List.filled_by(3000, at => "{at + 1},App {at + 1},{long_description(at + 1)}")
  tab.click("Files")
  choose_file(tab, "csv", "id,name,description\n{lines.join("\n")}")
  accept(tab)
  expect tab.is_visible("Updated the apps.")
  sorted = "All apps 3,000, Games 0, Zugzwang 1"
  expect outline_rows(tab) == sorted
  tab.reload()
  expect outline_rows(tab) == sorted

  other = open_tab("/")
  expect outline_rows(other) == sorted
  other.click("Files")
  other.click("Download apps")
  downloaded = other.downloads()[0].text().lines().map(line => "{line}")
  expect downloaded.size == 3001 and downloaded[3000] == "{lines[2999]},,Zugzwang,no"
  expect every at in 0..2999 { downloaded[at + 1] == "{lines[at]},,Unsorted,no" }
}

test "what an older version saved still opens, and doesn't come back once it's replaced" {
  tab = open_tab("/")
  store_older_apps(tab, ten_apps)
  store_outline(tab, games_outline([:pin("Dice", 1)]))
  tab.reload()
  expect planks(tab) == ["Unsorted 7", "Games 3"]
  open_app(tab, "Dice")
  expect tab.texts(css(".home")) == ["Pinned to Games"]

  tab.click("Files")
  tab.click("Use the sample apps")
  tab.click("Use the sample")
  tab.reload()
  expect tab.texts(css(".source")) == ["3,000 apps, all made up"]
}

// Each catalog has its own number of apps, which tells them apart on the page.
table Catalog | label: Str {
  sample      | "3,000 apps, all made up"
  older       | "10 apps"
  small       | "2 apps"
  large       | "3 apps"
}

// The large one is more than a browser keeps as text.
fn change_to(tab: BrowserTab, catalog: Catalog) {
  tab.click("Files")
  match catalog {
    :sample => {
      tab.click("Use the sample apps")
      tab.click("Use the sample")
    }
    :older => panic("only an older version saves these")
    :small => choose_file(tab, "csv", two_apps)
    :large => choose_file(tab, "csv", "{two_apps}Long,{"long".repeat(1_500_000)},\n")
  }

  if tab.is_visible("Accept") { accept(tab) }
}

test "whatever apps were there, a change reaches every tab and outlasts a crash, or changes nothing" {
  set_time_limit(480s)
  before = each(Catalog.sample, Catalog.older, Catalog.small)
  (wanted, is_full) = each(
    (Catalog.sample, false),
    (Catalog.sample, true),
    (Catalog.small, false),
    (Catalog.large, false),
    (Catalog.large, true),
  )
  if wanted == before { return }
  tab = open_still_tab()
  store_outline(tab, games_outline())
  if before == :older { store_older_apps(tab, ten_apps) }
  if before == :small { change_to(tab, before) }
  other = open_still_tab()
  text_on_disk = tab.stored(:local, "apps")

  tab.set_storage_full(is_full)
  change_to(tab, wanted)
  is_refused = is_full and wanted != :sample
  expect (tab.count(css(".alert", showing: "no room")) == 1) == is_refused
  expected = if is_refused { before.label } else { wanted.label }

  // Tabs tell each other of a file by saving a text, which they can't if there's no room at all.
  if is_full and before == :small and wanted == :sample { other.reload() }
  wait(1s)
  expect [tab, other].all(it => it.texts(css(".source")) == [expected])
  tab.reload()
  expect tab.texts(css(".source")) == [expected]

  // A crash takes back the last minute's writes of text.
  if is_full { return }
  tab.store(:local, "apps", text_on_disk, is_heard: false)
  tab.reload()
  expect tab.texts(css(".source")) == [expected]
}

test "saved apps that can't be read give way to the sample, with a warning" {
  tab = open_shop()
  tab.store_file("apps.json", `[{"id":"cut short`)
  tab.reload()
  expect tab.has_text(css(".alert"), "can't be read, so the sample is shown in its place")
  expect tab.texts(css(".source")) == ["3,000 apps, all made up"]
}

test "a bad file, or one that there's no room for, changes nothing and says why" {
  tab = open_shop()
  tab.click("Files")
  choose_file(tab, "csv", "name,tags\n")
  expect tab.texts(css(".alert")) == ["mine.csv wasn't opened. It has no apps."]
  choose_file(tab, "json", two_apps)
  expect tab.has_text(css(".alert"), "mine.json wasn't opened. It isn't an outline")
  tab.set_storage_full(true)
  choose_file(tab, "csv", two_apps + "Long,{"words ".repeat(500)},\n")
  accept(tab)
  expect tab.texts(css(".alert"))
    == ["This browser couldn't keep the update, so nothing has changed. It may have no room."]
  tab.click("Cancel")
  expect outline_rows(tab) == shop_rows
}

test "over the sample, a file that there's no room for is refused at once" {
  tab = open_tab("/")
  tab.click("Files")
  tab.set_storage_full(true)
  choose_file(tab, "csv", two_apps)
  expect tab.texts(css(".alert")) == ["mine.csv wasn't opened. This browser has no room for it."]
  expect tab.texts(css(".source")) == ["3,000 apps, all made up"]
}

test "the downloads have every app's home, and an outline that can be opened again" {
  tab = open_shop([:pin("Pantry", 3)])
  before = outline_rows(tab)
  tab.click("Files")
  tab.click("Download apps")
  tab.click("Download outline")
  lines = tab.downloads()[0].text().lines().map(line => "{line}")
  expect lines.size == 10 and lines[6] == "Pantry,Pantry,Plan meals,cooking,Games › Chess,yes"

  tab.click("Start empty")
  tab.click("Replace it")
  expect outline_rows(tab) == "All apps 9"
  tab.click("Files")
  choose_file(tab, "json", tab.downloads()[1].text())
  expect outline_rows(tab) == before
  tab.click("Undo")
  expect outline_rows(tab) == "All apps 9"
}

test "an outline that repeats a term can still be edited" {
  tab = open_shop([:redefine(2, "Board", Condition { any_of: [:tag("board"), :tag("board")] })])
  tab.click(row(2))
  tab.click("Edit")
  expect tab.count(css(".chip")) == 1
}

test "going back to the sample apps asks first" {
  tab = open_shop()
  tab.click("Files")
  tab.click("Use the sample apps")
  tab.click("Cancel")
  expect tab.has_text(css(".files"), "the 9 apps here now")
  tab.click("Use the sample apps")
  tab.click("Use the sample")
  expect tab.has_text(css(".files"), "the 3,000 apps here now")
}

test "replacing someone's own outline asks first" {
  tab = open_shop()
  tab.click("Files")
  tab.click("Start empty")
  expect tab.is_visible("Replace your outline?")
  tab.click("Cancel")
  tab.reload()
  expect outline_rows(tab) == shop_rows

  tab.click("Files")
  choose_file(tab, "json", json.encode(shop_outline([:remove(1)])))
  tab.click("Replace it")
  expect outline_rows(tab) == "All apps 9, Audio 2, Podcasts 0" and tab.count(css(".files")) == 0
}

type Work = in_a_form | saved | with_no_room
type Threat = reload | empty_outline | sample_outline | outline_file | apps_file

test "whatever was made, it's still there afterward unless the page asked" {
  set_time_limit(240s)
  tab = open_shop()
  store_outline(tab, Outline(Tree()))
  tab.reload()
  work = each(Work.all)
  tab.set_storage_full(work == :with_no_room)
  tab.click("New category")
  tab.type("Name", "Mine")
  if work != :in_a_form { tab.click("Save") }

  tab.click("Files")
  match each(Threat.all) {
    :reload => {}
    :empty_outline => tab.click("Start empty")
    :sample_outline => tab.click("Use the sample outline")
    :outline_file => choose_file(tab, "json", json.encode(shop_outline()))
    :apps_file => {
      choose_file(tab, "csv", two_apps)
      accept(tab)
    }
  }

  if tab.is_visible("Replace your outline?") { tab.press("escape") }
  tab.reload()
  expect tab.browser_messages().has("Leave site?") != outline_rows(tab).contains("Mine")
}

const nineties = """
  id,name,description,tags
  a,'90s Trivia,'80s and '90s hits,"'90s, quiz"
  b,Pop Quiz,Name that tune,"quiz, '90s"
  c,=Sum,-5 degrees outside,@home
  '007,'Til Dawn,Stay awake,tool
  """

test "apps keep their apostrophes, and their download runs no formula and changes none of them" {
  set_time_limit(120s)
  outline = outline_of([:add(0, "Nineties", Condition.tagged("'90s"))])
  tab = open_still_tab()
  tab.store_file("apps.json", "[]")
  store_outline(tab, outline)
  tab.reload()
  tab.click("Files")
  choose_file(tab, "csv", nineties)
  expect outline_rows(tab) == "All apps 4, Nineties 2"
  for (name, description, tags) in [
    ("'90s Trivia", "'80s and '90s hits", "#'90s #quiz"),
    ("=Sum", "-5 degrees outside", "#@home"),
    ("'Til Dawn", "Stay awake", "#tool"),
  ] {
    open_app(tab, name)
    expect tab.texts(css(".panel :is(h2, .description, .terms)")) == [name, description, tags]
  }

  download = downloads(tab)[0]
  cells = csv.rows(download, ',').flat_map(it => it)
  expect not cells.any(cell => ["=", "+", "-", "@"].any(sign => cell.starts_with(sign)))
  for file in [nineties.replace("'90s, quiz", "quiz, '90s"), download] {
    review(tab, file)
    expect tab.is_visible("All 4 apps are unchanged, so there's nothing to accept.")
    tab.click(css(".review footer button"))
  }

  review(tab, nineties.replace("'007", "007"))
  expect tab.texts(css(".group-count"))[..2] == ["New 1", "Gone 1"]
}
