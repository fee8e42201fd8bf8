// A catalog for page tests, small enough to sort by hand:
//
//   Games   #game      Tetrix
//     Board #board     Go Stones, Kingside, Queenside
//     Chess “chess”    Mate in Two
//   Audio   #audio     Tuner, Earshot
//   Podcasts #podcast  (none, since Audio takes Earshot)
//   Unsorted           Drizzle, Pantry
import json
import test_tabs { BrowserTab, css, open_blank_tab, open_tab, wait }
import ./rules/conditions { Condition }
import ./rules/outline { Change, Outline }
import ./rules/tree { Tree }
import ./state/catalog { Entry }

fn entry(name: Str, description: Str, tags: Str) -> Entry {
  Entry { id: name, name, description, tags: tags.words().map(tag => "{tag}") }
}

const entries: List<Entry> = [
  entry("Drizzle", "Rain radar", "weather"),
  entry("Earshot", "Queue episodes", "audio podcast"),
  entry("Go Stones", "Play go", "game board"),
  entry("Kingside", "Play chess", "game board ads"),
  entry("Mate in Two", "Chess problems", "game puzzle"),
  entry("Pantry", "Plan meals", "cooking"),
  entry("Queenside", "Chess by post", "game board"),
  entry("Tetrix", "Falling blocks", "game puzzle"),
  entry("Tuner", "Radio stations", "audio"),
]

const categories: List<Change> = [
  :add(0, "Games", Condition.tagged("game")),
  :add(1, "Board", Condition.tagged("board")),
  :add(1, "Chess", Condition { all_of: [:word("chess")] }),
  :add(0, "Audio", Condition.tagged("audio")),
  :add(0, "Podcasts", Condition.tagged("podcast")),
]

pub fn shop_outline(changes: List<Change> = []) -> Outline { outline_after(categories + changes) }

fn outline_after(changes: [Change]) -> Outline {
  var built = Outline(Tree())
  for change in changes { built = built.after(change) else panic("it's refused") }
  built
}

pub fn open_shop(changes: List<Change> = []) -> BrowserTab {
  open_catalog(entries, shop_outline(changes))
}

pub fn open_catalog(apps: List<Entry>, outline: Outline) -> BrowserTab {
  tab = open_tab("/")
  tab.store_file("apps.json", json.encode(apps))
  tab.store(:unsent, "outline", json.encode(outline))
  tab.reload()
  tab
}

// Flying dots would take most of a test's time.
pub fn open_still_tab() -> BrowserTab {
  tab = open_blank_tab()
  tab.set_reduced_motion(true)
  tab.visit("/")
  tab
}

// Each row of the outline, as its name and its count.
pub fn outline_rows(tab: BrowserTab) -> Text {
  counts = tab.texts(css(".outline-row .count"))
  names = tab.texts(css(".outline-row .name"))
  List.filled_by(names.size, at => "{names[at]} {counts[at]}").join(", ")
}

pub const shop_rows = "All apps 9, Games 5, Board 3, Chess 1, Audio 2, Podcasts 0"

// A row of the outline, by its category's id. They count from 1, in the order above.
pub fn row(id: Int) -> Text { css(`[data-shelf="` + "{id}" + `"]`) }

pub fn open_app(tab: BrowserTab, name: Str) {
  tab.type("Find an app", name)
  tab.press("enter")
}

// The Files dialog has to be open.
pub fn choose_file(tab: BrowserTab, kind: Str, text: Str) {
  tab.add_file("mine.{kind}", "text/plain", text.bytes)
  tab.type(css("input[accept*={kind}]"), "mine.{kind}")
  wait(1s)
}

pub fn accept(tab: BrowserTab) {
  tab.click("Accept")
  wait(1s)
}

// A second catalog, in which Games takes three of the five apps that are tagged offline.
pub const ten_apps: List<Entry> = [
  entry("Blocks", "", "game offline"),
  entry("Cards", "", "game offline"),
  entry("Dice", "", "game offline"),
  entry("Atlas", "", "offline"),
  entry("Jotter", "", "offline"),
  entry("Hum", "", "audio"),
  entry("Radio", "", "audio"),
  entry("Tape", "", "audio"),
  entry("Clock", "", ""),
  entry("Torch", "", ""),
]

pub fn games_outline(changes: List<Change> = []) -> Outline {
  games: List<Change> = [:add(0, "Games", Condition.tagged("game")), :set_shelf_limit(5)]
  outline_after(games + changes)
}
