import test_tabs { BrowserTab, css }
import ../testing/catalogs/for_pages { shop_outline }
import ../testing/outlines { outline_of }
import ../testing/page_helpers { open_catalog, open_shop }

with test_tabs

test "a search that finds nothing says so" {
  tab = open_shop()
  tab.type("Find an app", "zither")
  expect tab.is_visible("No app has that name.")
  tab.press("enter")
  expect tab.texts(css(".panel h2")) == ["Findings"]
}

test "a search gives each match's shelf" {
  tab = open_shop()
  tab.type("Find an app", "t")
  expect tab.texts(css(".match small")) == ["Games", "Audio", "Audio", "Board", "Chess", "Unsorted"]
}

fn matches(tab: BrowserTab) -> List<Text> {
  tab.texts(css(".match")).map(text => text.replace(" Unsorted", ""))
}

test "an app is found by its exact name, and a search says how many matches it leaves out" {
  numbered = List.filled_by(12, at => "Chess {at + 1}")
  rows = (numbered + ["Chess"]).map(name => "{name},")
  tab = open_catalog("name,tags\n{rows.join("\n")}", shop_outline())
  tab.type("Find an app", "chess")
  expect matches(tab) == ["Chess"] + numbered[..11]
  expect tab.texts(css(".more-matches")) == ["The first 12 matches. There's 1 more."]
  tab.press("enter")
  expect tab.texts(css(".panel h2")) == ["Chess"]

  tab.type("Find an app", "chess 1")
  expect matches(tab) == ["Chess 1", "Chess 10", "Chess 11", "Chess 12"]
  expect tab.count(css(".more-matches")) == 0
}

test "counts of over a thousand apps have a comma, in a search and after a change" {
  rows = List.filled_by(1200, at => "Chess {at + 1},")
  tab = open_catalog("name,tags\n{rows.join("\n")}", outline_of([]))
  tab.type("Find an app", "chess")
  expect tab.texts(css(".more-matches")) == ["The first 12 matches. There are 1,188 more."]
  tab.press("escape")
  tab.click("New category")
  tab.type("Name", "All")
  tab.click("Save")
  expect tab.is_visible("1,200 apps moved.")
}
