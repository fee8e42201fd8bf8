import test_tabs { BrowserTab, css, open_tab, wait }
import ../testing/catalogs/for_pages { shop_outline, shop_rows }
import ../testing/catalogs/for_splits { games_outline, ten_apps }
import ../testing/page_helpers { open_catalog, open_shop, outline_rows, row, store_outline }

with test_tabs

const first_offer = ".offer:first-of-type"

fn promised(tab: BrowserTab) -> List<Text> { tab.texts(css("{first_offer} li")) }

test "the sample's crowded shelves get the counts that their first suggestions promise" {
  tab = open_tab("/")
  for name in ["Puzzles", "Tools", "Unsorted"] {
    tab.click(css(".finding", showing: "{name} is crowded"))
    counts = tab.texts(css("{first_offer} .promised"))
    tab.click(css("{first_offer} header button"))
    at = tab.texts(css(".plank .name")).find(name) else panic("the shelf is drawn")
    shown = tab.texts(css(".plank .count"))
    expect shown[at] == counts.last()

    // New categories come last, which for the root is after all the rest.
    added = if name == "Unsorted" {
      shown[shown.size - counts.size + 1..]
    } else {
      shown[at + 1..at + counts.size]
    }

    expect added == counts[..counts.size - 1]
    tab.click("Close")
  }

  expect tab.count(css(".finding", showing: "crowded")) == 0
}

test "a pinned app is promised to stay, and does" {
  tab = open_shop([:remove(2), :remove(3), :pin("Queenside", 1), :set_shelf_limit(2)])
  tab.click(row(1))
  expect tab.is_visible("Crowded: 3 over the limit")
  expect promised(tab) == ["#board 2", "#puzzle 2", "The rest stay 1"]
  expect tab.texts(css("{first_offer} header p")) == ["3 shelves · 50% even"]
  tab.click("Split into 3 shelves")
  expect outline_rows(tab).starts_with("All apps 9, Games 5, Board 2, Puzzle 2, Audio 2")
  tab.click("Undo")
  expect outline_rows(tab).starts_with("All apps 9, Games 5, Audio 2")
}

test "a later offer keeps its own promise, and a count that's over the limit is marked" {
  tab = open_shop([:remove(2), :remove(3), :set_shelf_limit(2)])
  tab.click(row(1))
  expect tab.texts(css(".offer header p")) == ["3 shelves · 50% even", "2 shelves · 66% even"]
  expect tab.texts(css(".offer:last-of-type li")) == ["#board 3", "The rest stay 2"]
  expect tab.texts(css(".promised.over")) == ["3"]
  tab.click("Split into 2 shelves")
  expect outline_rows(tab).starts_with("All apps 9, Games 5, Board 3, Audio 2")
}

test "resting on a suggestion previews it, and leaving it doesn't make it" {
  tab = open_shop()
  tab.click(row(2))
  tab.click("Suggest a split")
  tab.hover(css(first_offer))
  expect tab.texts(css(".plank", showing: "Ads")) == ["Ads +1 in Games"]
  tab.hover(css("h1"))
  expect tab.count(css(".delta")) == 0 and outline_rows(tab) == shop_rows
}

test "a tag can be left out of the suggestions, and brought back" {
  tab = open_shop([:set_shelf_limit(2)])
  tab.click(row(2))
  tab.click("Leave out #ads")
  expect tab.is_visible("No tag divides these apps. Try a subcategory that asks for a word.")
  expect tab.count(css(".delta")) == 0
  tab.click("Use every tag")
  expect promised(tab) == ["#ads 1", "The rest stay 2"]
}

test "a double click makes one split" {
  tab = open_tab("/")
  tab.type("Most apps on one shelf", "5")
  tab.click(row(2))
  tab.double_click(css("{first_offer} header button"))
  tab.click("Undo")
  expect outline_rows(tab).contains("Puzzles 358, Board & card 142")
}

test "an offer's bars are drawn to scale" {
  tab = open_shop([:set_shelf_limit(2)])
  tab.click(row(2))
  expect promised(tab) == ["#ads 1", "The rest stay 2"]
  widths = tab.bounding_boxes(css(".length")).map(box => box.width)
  expect (widths[1] - 2.0 * widths[0]).abs() < 1.0
}

test "a suggestion isn't still previewed once another tab has accepted it" {
  tab = open_shop([:set_shelf_limit(2)])
  tab.click(row(2))
  tab.focus("Split into 2 shelves")
  store_outline(tab, shop_outline([:set_shelf_limit(2), :split(2, ["ads"])]))
  wait(1s)
  expect tab.texts(css(".plank", showing: "Ads")) == ["Ads 1 in Games"]
}

fn accepting_leaves_no_findings(tab: BrowserTab, offer: Str) -> Bool {
  tab.click(offer)
  tab.click("Close")
  tab.is_visible("Nothing is starved, crowded or empty.")
}

test "a tag isn't offered if an earlier category takes most of its apps" {
  tab = open_catalog(ten_apps, games_outline(), is_still: false)
  tab.click(row(0))
  expect tab.texts(css(".offer li")) == ["#audio 3", "The rest stay 4"]
  expect accepting_leaves_no_findings(tab, "Split into 2 shelves")
}

test "if each tag that divides a shelf would be starved, the page says so and offers nothing" {
  tab = open_catalog(ten_apps, games_outline(), is_still: false)
  tab.click(row(0))
  tab.click(css("{first_offer} [aria-label='Leave out #audio']"))
  expect tab.count(css(".offer")) == 0
  expect tab.has_text(css(".panel"), "The tags that divide these apps would be starved")
  tab.click("Use every tag")
  expect tab.texts(css(".offer li")) == ["#audio 3", "The rest stay 4"]
}

test "a tag is offered if it would lose just half of its unpinned apps" {
  tab = open_catalog(ten_apps, games_outline([:pin("Dice", 1)]), is_still: false)
  tab.click(row(0))
  expect tab.count(css(".offer")) == 2 and promised(tab) == ["#audio 3", "The rest stay 4"]
  expect tab.texts(css(".offer:last-of-type li")).sorted()
    == ["#audio 3", "#offline 2", "The rest stay 2"]
  expect accepting_leaves_no_findings(tab, "Split into 3 shelves")
}
