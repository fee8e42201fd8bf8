import json
import test_tabs { BrowserTab, css, role, wait }
import ../rules/conditions { Condition }
import ../testing/catalogs/for_pages { shop_outline, shop_rows }
import ../testing/page_helpers { open_app, open_shop, outline_rows, row, store_outline }

with test_tabs

fn add_term(tab: BrowserTab, field: Str, typed: Str) {
  tab.type(field, typed)
  tab.press("enter")
}

test "a new category is previewed as it's written, and needs a name" {
  tab = open_shop()
  tab.click("New category")
  expect tab.texts(css(".flow-card .names")) == ["Drizzle, Pantry"]
  add_term(tab, "Has any of", "rain")
  expect tab.texts(css(".flow-card p")) == ["Unsorted → Unnamed 1 app", "Drizzle"]
  tab.type("Name", "  ")
  tab.press("enter")
  expect tab.is_disabled("Save") and outline_rows(tab) == shop_rows
  tab.type("Name", " Weather ")
  tab.click("Save")
  expect outline_rows(tab) == "{shop_rows}, Weather 1"
    and tab.texts(css(".panel h2")) == ["Weather"]
}

test "each of the three fields narrows a condition in its own way" {
  tab = open_shop()
  tab.click(row(2))
  tab.click("Edit")
  add_term(tab, "Has none of", "#ads")
  expect tab.texts(css(".flow-card p")) == ["Board → Chess 1 app", "Kingside"]
  add_term(tab, "Has all of", "play")
  add_term(tab, "Has any of", "go")
  add_term(tab, "Has any of", "post")
  expect tab.texts(css(".traffic dd")) == ["0", "2"]
  tab.click("Save")
  expect tab.texts(css(".terms")) == ["all of #board “play”", "any of “go” “post”", "none of #ads"]
  expect outline_rows(tab).contains("Board 1, Chess 3")
}

test "a subcategory is offered the terms of the apps that reach it" {
  tab = open_shop()
  tab.click(row(2))
  tab.click("Add inside")
  tab.type("Has all of", "ches")
  expect tab.texts(role(:option)) == ["“chess” 2 apps", "“ches” 0 apps"]
}

test "a half-written category outlasts other clicks and Escape, until it's canceled" {
  tab = open_shop()
  tab.click("New category")
  tab.type("Name", "Weath")
  tab.press("escape")
  tab.click(row(1))
  open_app(tab, "Drizzle")
  tab.click("Close")
  expect tab.value("Name") == "Weath" and tab.is_disabled("New category")
  tab.click("Cancel")
  expect outline_rows(tab) == shop_rows and tab.count(css(".delta")) == 0
}

test "a category that another tab removes can't be saved" {
  tab = open_shop()
  tab.click(row(3))
  tab.click("Edit")
  store_outline(tab, shop_outline([:remove(3)]))
  wait(1s)
  expect tab.is_visible("This category's place in the outline has gone, so it can't be saved.")
  expect tab.is_disabled("Save")
}

test "a term that's typed and not picked holds up the save, and Enter in the name saves" {
  tab = open_shop()
  tab.click("New category")
  tab.type("Name", "Food")
  tab.type("Has all of", "cook")
  tab.focus("Name")
  expect tab.is_visible("Pick or clear “cook”.") and tab.is_disabled("Save")
  tab.press_in("Has all of", "down")
  tab.press("enter")
  tab.press_in("Name", "enter")
  expect outline_rows(tab) == "{shop_rows}, Food 1"
}

const outdated = "This category has changed since the form was opened. Cancel, and edit it again."

test "a form doesn't save over what another tab has made of its category" {
  tab = open_shop()
  tab.click(row(2))
  tab.click("Edit")
  tab.type("Name", "Tabletop")
  theirs = json.encode(shop_outline([:redefine(2, "Board", Condition.tagged("puzzle"))]))
  tab.store(:unsent, "outline", theirs)
  wait(1s)
  tab.press_in("Name", "enter")
  expect tab.stored(:unsent, "outline") == theirs
  expect tab.is_visible(outdated) and tab.is_disabled("Save") and tab.value("Name") == "Tabletop"
}

test "a form doesn't bring back what Undo took away, and can be saved again after Redo" {
  tab = open_shop()
  tab.click(row(5))
  tab.click("Edit")
  tab.type("Name", "Shows")
  tab.click("Save")
  tab.click("Edit")
  add_term(tab, "Has none of", "#ads")
  tab.click("Undo")
  tab.press_in("Name", "enter")
  expect outline_rows(tab) == shop_rows and tab.is_visible(outdated)
  tab.click("Redo")
  tab.click("Save")
  expect tab.texts(css(".panel h2, .terms")) == ["Shows", "#podcast", "none of #ads"]
}

test "the browser asks before a half-written category is left, but not an untouched form" {
  tab = open_shop()
  tab.click("New category")
  tab.reload()
  expect tab.browser_messages().is_empty()
  tab.click("New category")
  tab.type("Name", "Weath")
  tab.reload()
  expect tab.browser_messages() == ["Leave site?"]
}

test "several tags aren't offered as one" {
  tab = open_shop()
  tab.click("New category")
  tab.type("Has none of", "sci fi")
  expect tab.texts(role(:option)) == ["#sci fi 0 apps"]
  for typed in ["ads, tracking", "ads; tracking", "#ads #tracking"] {
    tab.type("Has none of", typed)
    expect tab.count(role(:option)) == 0 and tab.is_visible("Add one tag or word at a time.")
    tab.press("enter")
    expect tab.count(css(".chip")) == 0
  }
}
