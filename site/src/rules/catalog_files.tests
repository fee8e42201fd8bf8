import unicode
import ../testing/sketches { CategorySketch, tree_from, tree_of }
import ./conditions { Condition }
import ./tags_and_words { words_of }
import ./vocabulary { completions, vocabulary }

fn reason_for(text: Str) -> Text {
  _ = read_apps(text) catch error { return error.reason }
  "accepted"
}

test "columns are found by name, whatever the separator" {
  expect read_apps("Tags; Name \n\"Game;#Card, dice\";Snap\n;\n")
    == [App("Snap", "Snap", "", ["game", "card", "dice"])]
  expect read_apps("id,name,description\n1,Go,Play\n2,Go,\n").map(app => app.id) == ["1", "2"]
}

test "another separator in a description isn't taken for the file's" {
  apps = [App("1", "Go", "Plays\nfast; small\nfree; open\nnew; tested\nsafe; sound\n.", [])]
  expect read_apps(write_apps(Outline(tree_of([])), apps)) == apps
}

test "a file that can't be used is refused with its reason" {
  expect reason_for("name,tags\n") == "It has no apps."
  expect reason_for("Snap,card\n").starts_with("Its first row has to name the columns")
  expect reason_for("name,tags\nGo,a\n ,b\n") == "The app on line 3 has no name."
  expect reason_for("name,tags\nGo,a\nGo,b\n").starts_with("“Go” is repeated on line 3.")
  expect reason_for("name,tags\n\"Go,a\n").starts_with("It can't be read as CSV")
  expect reason_for("name,tags,tags\nGo,a,b\n").starts_with("It can't be read as CSV")
  expect reason_for("") != "accepted"
}

test "written apps have their homes, can't run as formulas, and read back" {
  apps = [App("1", "=Sum", "Adds, \"fast\"", ["tool", "math"]), App("2", "Échecs", "", [])]
  outline = Outline(tree_of([(0, "tool"), (1, "math")])).after(:pin("2", 1)) else panic("1 exists")
  written = write_apps(outline, apps)
  expect csv.rows(written, ',')[1..] == [
    ["1", "'=Sum", "Adds, \"fast\"", "tool, math", "tool › math", "no"],
    ["2", "Échecs", "", "", "tool", "yes"],
  ]
  expect read_apps(written) == apps
}

// The pieces of a cell that CSV, a spreadsheet or a tag gives a meaning to.
table Piece  | text: Str {
  letter     | "a"
  capital    | "É"
  space      | " "
  hash       | "#"
  comma      | ","
  semicolon  | ";"
  tab        | "\t"
  quote      | "\""
  apostrophe | "'"
  equals     | "="
  minus      | "-"
  digit      | "9"
  truth      | "true"
  directive  | "sep="
  newline    | "\n"
  return_key | "\r"
  no_break   | "\u{a0}"
  greek      | "\u{37e}"  // A question mark, which becomes a semicolon when it's normalized.
}

fn joined(pieces: [Piece]) -> Text { pieces.map(it => "{it.text}").join("") }

// The one app of a file that was written by hand.
fn app_from_file(id: Str = "1", name: Str = "A", description: Str = "", tags: Str = "") -> App {
  var writer = csv.Writer.for_programs(',')
  writer.write_row(["id", "name", "description", "tags"])
  writer.write_row([id, name, description, tags])
  read_apps(writer.take_text())[0]
}

// An app that has been through a download, which guards whatever a file can't hold as it is.
fn reopened(app: App) -> App { read_apps(write_apps(Outline(tree_of([])), [app]))[0] }

table Tag | text: Str {
  plain   | "game"
  sharp   | "c#"
  inner   | "a#b"
  spaced  | "sci fi"
}

// What may come between two tags.
table Gap   | text: Str {
  comma     | ","
  semicolon | " ; "
  both      | ", #"
  hash      | " #"
  hashes    | " ## "
  line      | "\n#"
  no_break  | "\u{a0}#"
}

test "an app has just the tags that were written, however they're set apart" (
  first: Tag,
  later: [(Gap, Tag)],
) {
  cell = "{each("", "#")}{first.text}{later.map(((gap, tag)) => "{gap.text}{tag.text}").join("")}"
  written = ["{first.text}"] + later.map(((_, tag)) => "{tag.text}")
  expect app_from_file(tags: cell).tags == Set.of(written).keys()
}

test "the form only offers tags that an app from a file can have" (saved: [Piece], typed: [Piece]) {
  known = vocabulary([App("1", "A", "", [joined(saved)])])
  for usage in completions(known, joined(typed), 12) + completions(known, "", 12) {
    if usage.term is :tag(tag) { expect reopened(App("1", "A", "", [tag])).tags == [tag] }
  }
}

test "whatever tags an app was saved with, it's the same after a download" (tags: [[Piece]]) {
  app = App("1", "A", "", tags.map(pieces => joined(pieces)))
  expect reopened(app) == app
}

test "apps that were opened are the same after a download" (rows: [([Piece], [Piece], [Piece])]) {
  var writer = csv.Writer.for_people(',')
  writer.write_row(["name", "description", "tags"])
  writer.write_row(["First", "", ""])
  for number, (name, description, tags) in rows {
    writer.write_row(["{joined(name)}{number.zero_pad(6)}", joined(description), joined(tags)])
  }

  apps = read_apps(writer.take_text())
  expect apps.size == rows.size + 1
  expect read_apps(write_apps(Outline(tree_of([])), apps)) == apps
}

test "an outline's tags and words ignore case, even if it was written by hand" {
  condition = Condition {
    all_of: [:tag("#Game")],
    any_of: [:word("CHESS")],
    none_of: [:tag("Ads")],
  }

  by_hand = Outline(tree_of([])).after(:add(0, "Chess", condition)) else panic("the root exists")
  opened = read_outline(write_outline(by_hand))
  expect opened.home_of(App("1", "", "Play chess", ["Game"])) == 1
  expect opened.home_of(App("2", "", "Play chess", ["Game", "Ads"])) == 0
}

test "a written outline reads back" (categories: [CategorySketch], app_id: Text) {
  outline = Outline(tree_from(categories)).after(:pin(app_id, 0)) else panic("the root exists")
  expect read_outline(write_outline(outline)) == outline
}

test "other JSON isn't taken for an outline" {
  expect read_outline("\{}") fails BadFile { .. }
  expect read_outline(`{"tree":{"next_id":9223372036854775807}}`) fails BadFile { .. }
}

fn outline_asking(condition: Str) -> Text {
  `{"tree":{"next_id":2,"categories":[{"id":1,"parent":0,"name":"Free","condition":`
    + condition
    + `}]}}`
}

test "an outline with a misspelled field is refused, and not read as if it asked for nothing" {
  expect read_outline(outline_asking(`{"none_of":[{"tag":"ads"}]}`)) succeeds
  expect read_outline(outline_asking(`{"noneof":[{"tag":"ads"}]}`)) fails BadFile { .. }
  expect read_outline(`{"tree":{},"pinned":{"Pantry":0}}`) fails BadFile { .. }
}

test "an outline is refused if it asks for a word that no description can have" {
  expect read_outline(outline_asking(`{"none_of":[{"word":"in-app"}]}`)) fails BadFile {
    reason: "Free asks about “in-app”, which isn't one tag or one word.",
  }
}

test "an outline opens just when an app that spells out its term would have it" (
  pieces: [Piece],
  is_tag: Bool,
) {
  text = joined(pieces)
  app = reopened(App("1", "A", text, [text]))
  condition = Condition { all_of: [if is_tag { :tag(text) } else { :word(text) }] }
  file = outline_asking(json.encode(condition))
  if (if is_tag { app.tags.size } else { words_of(text).size }) == 1 {
    expect read_outline(file).home_of(app) == 1
  } else {
    expect read_outline(file) fails BadFile { .. }
  }
}

test "a # that follows white space begins a new tag" {
  apps = read_apps("name,tags\nAlder,#game #board\nBirch,board #game\nCedar,#c# #sci fi")
  expect apps.map(app => Outline(tree_of([(0, "game")])).home_of(app)) == [1, 1, 0]
  expect csv.rows(write_apps(Outline(tree_of([])), apps), ',')[1..].map(row => row[3])
    == ["game, board", "board, game", "c#, sci fi"]
  expect read_outline(outline_asking(`{"all_of":[{"tag":"sci fi"}]}`)).home_of(apps[2]) == 1
}

test "an outline is refused if it gives several tags as one" {
  tag = each("ads, tracking", "ads; tracking", "#ads #tracking")
  file = outline_asking(json.encode(Condition { none_of: [:tag(tag)] }))
  expect read_outline(file) fails BadFile { .. }
}

// Starts of a text that a spreadsheet treats in different ways, though it runs none as a formula.
table Start | text: Str {
  nothing   | ""
  word      | "til"
  decade    | "90s"
  year      | "99"
  code      | "007"
  date      | "mar 5"
  money     | "$5"
  bracketed | "(5)"
  truth     | "true"
}

test "an apostrophe that guards no formula is kept, in every column" (
  first: Start,
  later: [Start],
) {
  text = "'{first.text}{later.map(it => " {it.text}'").join("")}"
  app = app_from_file(id: text, name: text, description: text, tags: text)
  expect [app.id, app.name, app.description] + app.tags == List.filled(4, text)
}

// Apostrophes are common at the start, where they may be a guard.
data Scrap { apostrophes: u8, pieces: List<Piece> }

fn Scrap.text(self) -> Text {
  "'".repeat(@apostrophes % 3) + joined(@pieces[..min(@pieces.size, 4)])
}

test "the order of an app's tags in a file doesn't change them" (scraps: [Scrap], gap: Gap) {
  tags = scraps.map(it => it.text())
  forward = app_from_file(tags: tags.join(gap.text)).tags
  backward = app_from_file(tags: tags.reversed().join(gap.text)).tags
  expect forward.sorted() == backward.sorted()
}

// A spreadsheet may cut a line at any of these, whichever separator the file has.
fn runs_a_formula(cell: Str) -> Bool {
  unicode
    .split_where(cell, c => c is ',' | ';' | '\t' | '\n' | '\r')
    .any(
      part => part.starts_with("=") or part.starts_with("-") and part.bytes.any(c => c is 'a'..='z')
    )
}

test "whatever an app says, its download runs no formula and reads back" (
  scrap: Scrap,
  tags: [Scrap],
) {
  text = "{unicode.trim(scrap.text())}"
  name = if text.is_empty() { "A" } else { text }
  app = App(name, name, text, tags.map(it => it.text()))
  expect reopened(app) == app
  expect not csv.rows(write_apps(Outline(tree_of([])), [app]), ',')[1].any(it => runs_a_formula(it))
}

test "a tag is only written with its # if it wouldn't read back otherwise" {
  for (cell, written) in [
    ("'90s, quiz", "''90s, quiz"),
    ("quiz, '90s", "quiz, '90s"),
    ("'+18, @home", "'+18, @home"),
    ("'99, retro", "#'99, #retro"),
    ("tool, ''@home", "#tool, #''@home"),
  ] {
    app = app_from_file(tags: cell)
    expect csv.rows(write_apps(Outline(tree_of([])), [app]), ',')[1][3] == written
    expect reopened(app) == app
  }
}
