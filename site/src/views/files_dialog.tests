import csv
import json
import test_tabs { BrowserTab, css, open_tab, role, wait }
import ../rules/conditions { Condition }
import ../testing/catalogs/for_pages { shop_outline, shop_rows, two_apps }
import ../testing/outlines { outline_of }
import ../testing/page_helpers {
  choose_file, downloads, open_app, open_shop, open_still_tab, outline_rows, row, store_outline,
}
import ../testing/review_helpers { accept, review }

with test_tabs

test "someone's own apps are sorted by the outline, and keep their pins" {
  tab = open_shop([:pin("Kingside", 5)])
  tab.click("Files")
  choose_file(tab, "csv", two_apps)
  accept(tab)
  expect tab.is_visible("Updated the apps.")
  tab.reload()
  expect outline_rows(tab) == "All apps 2, Games 0, Board 0, Chess 0, Audio 1, Podcasts 1"
}

test "over the sample, a file opens at once" {
  tab = open_tab("/")
  tab.click("Files")
  choose_file(tab, "csv", two_apps)
  expect tab.is_visible("Sorted 2 apps.") and tab.texts(css(".source")) == ["2 apps"]
}

test "a bad file, or one that there's no room for, changes nothing and says why" {
  tab = open_shop()
  tab.click("Files")
  choose_file(tab, "csv", "name,tags\n")
  expect tab.texts(css(".alert")) == ["mine.csv wasn't opened. It has no apps."]
  choose_file(tab, "json", two_apps)
  expect tab.has_text(css(".alert"), "mine.json wasn't opened. It isn't an outline")
  tab.set_storage_full(true)
  choose_file(tab, "csv", two_apps + "Long,{"words ".repeat(500)},\n")
  accept(tab)
  expect tab.texts(css(".alert"))
    == ["This browser couldn't keep the update, so nothing has changed. It may have no room."]
  tab.click("Cancel")
  expect outline_rows(tab) == shop_rows
}

test "the downloads have every app's home, and an outline that can be opened again" {
  tab = open_shop([:pin("Pantry", 3)])
  before = outline_rows(tab)
  tab.click("Files")
  tab.click("Download apps")
  tab.click("Download outline")
  lines = tab.downloads()[0].text().lines().map(line => "{line}")
  expect lines.size == 10 and lines[6] == "Pantry,Pantry,Plan meals,cooking,Games › Chess,yes"

  tab.click("Start empty")
  tab.click("Replace it")
  expect outline_rows(tab) == "All apps 9"
  tab.click("Files")
  choose_file(tab, "json", tab.downloads()[1].text())
  expect outline_rows(tab) == before
  tab.click("Undo")
  expect outline_rows(tab) == "All apps 9"
}

test "an outline that repeats a term can still be edited" {
  tab = open_shop([:redefine(2, "Board", Condition { any_of: [:tag("board"), :tag("board")] })])
  tab.click(row(2))
  tab.click("Edit")
  expect tab.count(css(".chip")) == 1
}

test "going back to the sample apps asks first" {
  tab = open_shop()
  tab.click("Files")
  tab.click("Use the sample apps")
  tab.click("Cancel")
  expect tab.has_text(css(".files"), "the 9 apps here now")
  tab.click("Use the sample apps")
  tab.click("Use the sample")
  expect tab.has_text(css(".files"), "the 3,000 apps here now")
}

test "replacing someone's own outline asks first" {
  tab = open_shop()
  tab.click("Files")
  tab.click("Start empty")
  expect tab.is_visible("Replace your outline?")
  tab.click("Cancel")
  tab.reload()
  expect outline_rows(tab) == shop_rows

  tab.click("Files")
  choose_file(tab, "json", json.encode(shop_outline([:remove(1)])))
  tab.click("Replace it")
  expect outline_rows(tab) == "All apps 9, Audio 2, Podcasts 0" and tab.count(css(".files")) == 0
}

type Work = in_a_form | saved | with_no_room
type Threat = reload | empty_outline | sample_outline | outline_file | apps_file

test "whatever was made, it's still there afterward unless the page asked" {
  set_time_limit(240s)
  tab = open_shop()
  store_outline(tab, Outline(Tree()))
  tab.reload()
  work = each(Work.all)
  tab.set_storage_full(work == :with_no_room)
  tab.click("New category")
  tab.type("Name", "Mine")
  if work != :in_a_form { tab.click("Save") }

  tab.click("Files")
  match each(Threat.all) {
    :reload => {}
    :empty_outline => tab.click("Start empty")
    :sample_outline => tab.click("Use the sample outline")
    :outline_file => choose_file(tab, "json", json.encode(shop_outline()))
    :apps_file => {
      choose_file(tab, "csv", two_apps)
      accept(tab)
    }
  }

  if tab.is_visible("Replace your outline?") { tab.press("escape") }
  tab.reload()
  expect tab.browser_messages().has("Leave site?") != outline_rows(tab).contains("Mine")
}

const nineties = """
  id,name,description,tags
  a,'90s Trivia,'80s and '90s hits,"'90s, quiz"
  b,Pop Quiz,Name that tune,"quiz, '90s"
  c,=Sum,-5 degrees outside,@home
  '007,'Til Dawn,Stay awake,tool
  """

test "apps keep their apostrophes, and their download runs no formula and changes none of them" {
  set_time_limit(120s)
  outline = outline_of([:add(0, "Nineties", Condition.tagged("'90s"))])
  tab = open_still_tab()
  tab.store_file("apps.json", "[]")
  store_outline(tab, outline)
  tab.reload()
  tab.click("Files")
  choose_file(tab, "csv", nineties)
  expect outline_rows(tab) == "All apps 4, Nineties 2"
  for (name, description, tags) in [
    ("'90s Trivia", "'80s and '90s hits", "#'90s #quiz"),
    ("=Sum", "-5 degrees outside", "#@home"),
    ("'Til Dawn", "Stay awake", "#tool"),
  ] {
    open_app(tab, name)
    expect tab.texts(css(".panel :is(h2, .description, .terms)")) == [name, description, tags]
  }

  download = downloads(tab)[0]
  cells = csv.rows(download, ',').flat_map(it => it)
  expect not cells.any(cell => ["=", "+", "-", "@"].any(sign => cell.starts_with(sign)))
  for file in [nineties.replace("'90s, quiz", "quiz, '90s"), download] {
    review(tab, file)
    expect tab.is_visible("All 4 apps are unchanged, so there's nothing to accept.")
    tab.click(css(".review footer button"))
  }

  review(tab, nineties.replace("'007", "007"))
  expect tab.texts(css(".group-count"))[..2] == ["New 1", "Gone 1"]
}

test "a guard is taken off as a file opens, and is put back in the download" {
  set_time_limit(120s)
  tab = open_still_tab()
  store_outline(tab, outline_of([:add(0, "Stories", Condition.tagged("sci fi"))]))
  tab.click("Files")
  choose_file(
    tab,
    "csv",
    """
      id,name,description,tags
      a,'=Sum,,tool
      b,''=Sum,,"'99, retro"
      c,''90s,,sci\tfi
      """,
  )
  tab.click(role(:tab, "List"))
  expect tab.texts(css("tbody :is(.app-name, td:nth-child(3))"))
    == ["'=Sum", "Unsorted", "'90s", "Stories", "=Sum", "Unsorted"]
  download = downloads(tab)[0]
  expect csv.rows(download, ',')[1..] == [
    ["a", "'=Sum", "", "tool", "Unsorted", "no"],
    ["b", "''=Sum", "", "#'99, #retro", "Unsorted", "no"],
    ["c", "''90s", "", "sci fi", "Stories", "no"],
  ]
  review(tab, download)
  expect tab.is_visible("All 3 apps are unchanged, so there's nothing to accept.")
}
