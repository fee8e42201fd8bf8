import test_tabs { css }
import ../rules/conditions { Condition }
import ../testing/page_helpers { headlines, open_shop, row, set_limit }

with test_tabs

test "each finding gives its figures" {
  tab = open_shop([:set_shelf_limit(2), :add(4, "Fax", Condition.tagged("fax"))])
  expect headlines(tab)
    == ["Chess is starved", "Podcasts is starved", "Board is crowded", "Fax matches nothing"]
  expect tab.texts(css(".finding small")) == [
    "Gets 1 of the 3 apps that it accepts. The rest go to Board.",
    "Gets 0 of the 1 app that it accepts. The rest go to Audio.",
    "Holds 3 apps, which is 1 over the limit.",
    "No app that reaches it meets its condition.",
  ]
}

test "an outline with nothing wrong says so" {
  tab = open_shop([:remove(3), :remove(5)])
  expect tab.is_visible("Nothing is starved, crowded or empty.") and tab.count(css(".finding")) == 0
}

test "a starved category names its thief, and the thief names its victim" {
  tab = open_shop()
  tab.click(css(".finding", showing: "Chess"))
  expect tab.texts(css(".losses p")) == ["It accepts 3 apps, and gets 1."]
  expect tab.texts(css(".losses li > span")) == ["Board takes 2"]
  tab.click(css(".losses .link"))
  expect tab.texts(css(".takings li")) == ["2 apps that Chess also accepts"]
  tab.click("Close")
  expect tab.texts(css(".panel h2")) == ["Findings"]
}

test "each thief has its own count and its own move, and a small loss isn't called starving" {
  tab = open_shop([
    :add(0, "Either", Condition { any_of: [:tag("puzzle"), :tag("podcast"), :word("rain")] }),
  ])
  expect tab.texts(css(".finding small")).last()
    == "Gets 1 of the 4 apps that it accepts. The rest go to Games and Audio."
  tab.click(row(6))
  expect tab.texts(css(".losses h3")) == ["Starved by earlier siblings"]
  expect tab.texts(css(".losses li > span")) == ["Games takes 2", "Audio takes 1"]
  tab.click("Move above Audio")
  expect tab.texts(css(".flow-card p")) == ["Audio → Either 1 app", "Earshot"]
  tab.click("Move it")
  expect tab.texts(css(".losses h3, .losses p"))
    == ["Lost to earlier siblings", "It accepts 4 apps, and gets 2."]
}

test "a parent's own apps are counted apart from those below it" {
  tab = open_shop()
  tab.click(row(1))
  expect tab.texts(css(".counts dd")) == ["1", "4"]
}

test "the limit decides what's crowded, and has to be a number from 1 up" {
  tab = open_shop([:remove(3), :remove(5)])
  for (typed, crowded) in [("1", 4), ("0", 4), ("lots", 4), ("2", 1), ("3", 0)] {
    set_limit(tab, typed)
    expect tab.count(css(".finding")) == crowded
  }
}

test "a category that matches nothing says what to do about it" {
  tab = open_shop([:add(4, "Fax", Condition.tagged("fax"))])
  tab.click(css(".finding", showing: "Fax"))
  expect tab.texts(css(".panel h3")) == ["Matches nothing"]
  expect tab.is_focused(css(".details"))
}

test "the bar of what's lost is drawn to scale" {
  tab = open_shop()
  tab.click(row(3))
  widths = tab.bounding_boxes(css(".bar span")).map(box => box.width)
  expect widths.size == 2 and (widths[1] - 2.0 * widths[0]).abs() < 1.0
}

test "an empty category is reported inside one that has only pinned apps" {
  tab = open_shop([
    :remove(3),
    :redefine(5, "Picks", Condition.tagged("pick")),
    :pin("Pantry", 5),
    :add(5, "Fax", Condition.tagged("fax")),
  ])
  expect tab.texts(css(".all-clear, .finding strong")) == ["Fax matches nothing"]
}
