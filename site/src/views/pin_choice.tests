import test_tabs { css }
import ../testing/catalogs/for_updates { last_week, this_week }
import ../testing/catalogs/one_app_per_shelf { bees_apps, bees_outline }
import ../testing/page_helpers { counts, headlines, open_catalog, pins }
import ../testing/review_helpers {
  accept, appearing, groups, hand_pin, keep, listed, open_last_week, recounts, review, show_group,
}

with test_tabs

test "a gone app's pin can be handed to a new app, which lands by it" {
  tab = open_last_week()
  review(tab, this_week)
  keep(tab, "Cedar")
  hand_pin(tab, "Elm", "haz")
  expect listed(tab, "Gone")
    == ["Elm (e) | Pinned to Games | Handed to Hazel Take back", "Gum (g) | Unsorted | "]
  expect listed(tab, "New") == ["Hazel (h) | Pinned to Games from Elm", "Ivy (i) | Music"]
  expect groups(tab) == "New 2, Gone 2, Moved 2, Edited 1, Unchanged 2"
  expect recounts(tab)
    == ["Unsorted 1 → 0 −1", "Games 3 → 4 +1", "Games › Chess 1 → 0 −1", "Music 2 → 3 +1"]
  foreseen = appearing(tab)
  accept(tab)
  expect counts(tab) == "0 4 0 3" and pins(tab) == "c 3, d 3, h 1"
  expect headlines(tab) == foreseen
}

test "an app whose pin was dropped comes back unpinned" {
  tab = open_last_week()
  review(tab, this_week)
  show_group(tab, "Gone")
  tab.click("Drop the pin of Elm")
  accept(tab)
  review(tab, last_week)
  expect listed(tab, "New") == ["Elm (e) | Unsorted", "Gum (g) | Unsorted"]
  expect recounts(tab) == ["Unsorted 1 → 2 +1", "Games 4 → 2 −2", "Games › Chess 0 → 1 +1"]
}

test "only new apps with no pin are offered, each for one pin, and a choice can be taken back" {
  tab = open_last_week([:pin("g", 2), :pin("i", 1)])
  review(tab, "{this_week}\nj,Juniper,,")
  hand_pin(tab, "Elm", "Hazel")
  tab.press_in("Hand the pin of Gum to", "down")
  expect tab.texts(css(".review [role=option]")) == ["Juniper (j)"]

  // Escape closes the list, and not the review.
  tab.press("escape")
  tab.click("Take back the choice for Elm")
  tab.press_in("Hand the pin of Gum to", "down")
  expect tab.texts(css(".review [role=option]")) == ["Hazel (h)", "Juniper (j)"]
  tab.press("escape")
  tab.press_in("Drop the pin of Gum", "enter")
  tab.press("tab")
  expect tab.is_focused("Take back the choice for Gum")
  tab.press("enter")
  accept(tab)
  expect pins(tab) == "d 3, e 1, g 2, i 1"
}

test "a pin is handed to the app whose exact name was typed, however many begin with it" {
  tab = open_last_week()
  numbered = List.filled_by(50, at => "n{at},Chess {at + 1},,")
  review(tab, "{this_week}\n{numbered.join("\n")}\nx,Chess,,")
  hand_pin(tab, "Elm", "chess")
  expect listed(tab, "Gone")[0] == "Elm (e) | Pinned to Games | Handed to Chess Take back"
}

test "a pin's field looks at ids too, and puts an exact one first, but the search only has names" {
  tab = open_catalog(bees_apps, bees_outline([:pin("d", 3)]))
  new_apps = "x,Elm Pro,,tool\ny,Elm,,tool\nelm,Oak,,tool"
  review(tab, bees_apps.replace("d,Dogwood,Take notes,tool", new_apps))
  show_group(tab, "Gone")
  tab.type("Hand the pin of Dogwood to", "elm")
  expect tab.texts(css(".review [role=option]")) == ["Oak (elm)", "Elm (y)", "Elm Pro (x)"]
  tab.press("enter")
  accept(tab)
  expect pins(tab) == "elm 3"
  tab.type("Find an app", "elm")
  expect tab.texts(css(".match")) == ["Elm Unsorted", "Elm Pro Unsorted"]
}
