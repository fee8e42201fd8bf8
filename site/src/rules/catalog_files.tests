import ./sketches { CategorySketch, tree_from, tree_of }

fn reason_for(text: Str) -> Text {
  _ = read_apps(text) catch error { return error.reason }
  "accepted"
}

test "columns are found by name, whatever the separator" {
  expect read_apps("Tags; Name \n\"Game;#Card, dice\";Snap\n;\n")
    == [App("Snap", "Snap", "", ["game", "card", "dice"])]
  expect read_apps("id,name,description\n1,Go,Play\n2,Go,\n").map(app => app.id) == ["1", "2"]
}

test "a file that can't be used is refused with its reason" {
  expect reason_for("name,tags\n") == "It has no apps."
  expect reason_for("Snap,card\n").starts_with("Its first row has to name the columns")
  expect reason_for("name,tags\nGo,a\n ,b\n") == "The app on line 3 has no name."
  expect reason_for("name,tags\nGo,a\nGo,b\n").starts_with("“Go” is repeated on line 3.")
  expect reason_for("name,tags\n\"Go,a\n").starts_with("It can't be read as CSV")
  expect reason_for("") != "accepted"
}

test "written apps have their homes, can't run as formulas, and read back" {
  apps = [App("1", "=Sum", "Adds, \"fast\"", ["tool", "math"]), App("2", "Échecs", "", [])]
  outline = Outline(tree_of([(0, "tool"), (1, "math")])).after(:pin("2", 1)) else panic("1 exists")
  written = write_apps(outline, apps)
  expect csv.rows(written, ',')[1..] == [
    ["1", "'=Sum", "Adds, \"fast\"", "tool, math", "tool › math", "no"],
    ["2", "Échecs", "", "", "tool", "yes"],
  ]
  expect read_apps(written) == apps
}

test "a written outline reads back" (categories: [CategorySketch], app_id: Text) {
  outline = Outline(tree_from(categories)).after(:pin(app_id, 0)) else panic("the root exists")
  expect read_outline(write_outline(outline)) == outline
}

test "other JSON isn't taken for an outline" {
  expect read_outline("\{}") fails BadFile { .. }
  expect read_outline(`{"tree":{"next_id":9223372036854775807}}`) fails BadFile { .. }
}
