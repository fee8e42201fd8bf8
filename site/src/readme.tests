// README.md's example, step by step. If one of them changes, so should the other.
import test_tabs { BrowserTab, css }
import ./testing/page_helpers { choose_file, open_still_tab, planks }

const example_apps = """
  id,name,description,tags
  a,Alder,Play chess,"game, board"
  b,Birch,Solve chess problems,"game, board"
  c,Cedar,Play go,"game, board"
  d,Dogwood,Play checkers,"game, board"
  e,Elm,Race cars,game
  f,Fir,Take notes,tool
  """

fn add_category(tab: BrowserTab, button: Str, name: Str, term: Str) {
  tab.click(button)
  tab.type("Name", name)
  tab.type("Has all of", term)
  tab.press("enter")
  tab.click("Save")
}

test "the example runs as README.md shows it" with test_tabs {
  set_time_limit(120s)
  tab = open_still_tab()
  tab.click("Files")
  choose_file(tab, "csv", example_apps)
  tab.click("Files")
  tab.click("Start empty")
  expect planks(tab) == ["Unsorted 6"]

  add_category(tab, "New category", "Games", "#game")
  add_category(tab, "Add inside", "Board", "#board")
  tab.click(css(".outline-row", showing: "Games"))
  add_category(tab, "Add inside", "Chess", "chess")
  expect planks(tab) == ["Unsorted 1", "Games 1", "Board 4 in Games", "Chess 0 in Games"]
  expect tab.texts(css(".losses :is(h3, p, li > span)"))
    == ["Starved by earlier siblings", "It accepts 2 apps, and gets 0.", "Board takes 2"]

  tab.click("Move above Board")
  expect tab.texts(css(".traffic div")) == ["2 would arrive", "0 would leave"]
  tab.click("Move it")
  expect planks(tab) == ["Unsorted 1", "Games 1", "Chess 2 in Games", "Board 2 in Games"]
  expect tab.count(css(".outline-row .problem")) == 0
}
