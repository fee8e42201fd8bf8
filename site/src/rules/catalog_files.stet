// Reads and writes the files that people bring and take away: apps as CSV, and outlines as JSON.
import csv
import json
import unicode
import ./apps { App }
import ./guards { read_tags, unguarded, write_tags }
import ./names { full_name }
import ./outline { Outline }

// `reason` is a sentence for the person who chose the file.
pub data BadFile { reason: Text }

// Only a damaged file has ids this large, and counting on from one could overflow.
const largest_id = 1_000_000_000

// A row needs a name, which is also its id unless it has one.
pub fn read_apps(text: Str) -> List<App> {
  found = read_rows(text) catch csv.ParseError(error) {
    fail BadFile { reason: "It can't be read as CSV: {error}." }
  }

  if found.is_empty() { fail BadFile { reason: "It has no apps." } }
  found
}

fn reader_for(text: Str, separator: csv.Separator) -> csv.Reader {
  var reader = csv.named_reader(text, separator)
  reader.rename_columns(name => name.trim().lower_ascii())
  reader
}

fn has_columns(reader: csv.Reader) -> Bool {
  reader.names.has("name") and (reader.names.has("tags") or reader.names.has("description"))
}

// The guess looks at the later rows too, and their text can mislead it. So if it doesn't find the
// columns, the usual separators are tried.
fn separator_of(text: Str) -> csv.Separator {
  guess = csv.guess_separator(text)
  for separator in [guess, ',', ';', '\t'] {
    reader = reader_for(text, separator) catch csv.ParseError(_) { continue }
    if has_columns(reader) { return separator }
  }

  guess
}

fn read_rows(text: Str) -> List<App> {
  var reader = reader_for(text, separator_of(text))
  if not has_columns(reader) {
    fail BadFile {
      reason: "Its first row has to name the columns, such as name, description and tags.",
    }
  }

  var found = List<App>(), ids = Set<Text>()
  while reader.next() {
    if reader.row.all(it => it.is_blank()) { continue }
    app = app_in(reader)
    if app.name.is_empty() {
      fail BadFile { reason: "The app on line {reader.line} has no name." }
    }

    if ids.has(app.id) {
      fail BadFile {
        reason: "“{app.id}” is repeated on line {reader.line}. Give each app an id of its own, in a column called id.",
      }
    }

    ids.add(app.id)
    found.push(app)
  }

  found
}

fn app_in(reader: csv.Reader) -> App {
  (id, name) = (cell(reader, "id"), cell(reader, "name"))
  tags = read_tags(reader.get("tags") else "")
  App(if id.is_empty() { name } else { id }, name, cell(reader, "description"), tags)
}

fn cell(reader: csv.Reader, column: Str) -> Text {
  unicode.trim(unguarded(reader.get(column) else ""))
}

// Every app with its home. `read_apps` can read this too, and ignores the last two columns.
pub fn write_apps(outline: Outline, apps: [App]) -> Text {
  var writer = csv.Writer.for_people(',')
  writer.write_row(["id", "name", "description", "tags", "category", "pinned"])
  for app in apps {
    home = full_name(outline.tree, outline.home_of(app))
    pinned = if outline.is_pinned(app) { "yes" } else { "no" }
    writer.write_row([app.id, app.name, app.description, write_tags(app.tags), home, pinned])
  }

  // Excel needs the mark at the start to know that the file is UTF-8.
  "\u{feff}{writer.take_text()}"
}

pub fn read_outline(text: Str) -> Outline {
  found = json.decode_strict<Outline>(text) catch error {
    fail BadFile { reason: "It isn't an outline: {error}." }
  }

  if found.tree.next_id > largest_id { fail BadFile { reason: "Its ids are too large." } }
  for category in found.tree.categories {
    term = category.condition.terms().first_where(it => not it.can_match()) else continue
    fail BadFile {
      reason: "{category.name} asks about {term.label()}, which isn't one tag or one word.",
    }
  }

  with_tidy_terms(found)
}

// A file that was written by hand may ask for "#Game", and an older version of the page may have
// saved a term in another spelling.
pub fn with_tidy_terms(outline: Outline) -> Outline {
  var tidy = copy outline
  for category in outline.tree.categories {
    condition = category.condition.tidied()
    if condition == category.condition { continue }
    tidy = tidy.after(:redefine(category.id, category.name, condition)) else panic("it's listed")
  }

  tidy
}

pub fn write_outline(outline: Outline) -> Text { json.pretty(json.encode(outline)) }
