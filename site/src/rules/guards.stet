// The download guards a cell that a spreadsheet would run as a formula by putting an apostrophe
// before it. People's own text has apostrophes too, so these tell the two apart.
import csv
import ./tags_and_words { tags_in }

// A text as the download's cell has it. The library only guards a cell as it writes a row, so this
// writes one and reads it back, which takes off CSV's quotes and leaves the guards.
fn guarded(text: Str) -> Text {
  var writer = csv.Writer.for_people(',')
  writer.write_row([text])
  rows = csv.rows(writer.take_text(), ',') catch _ { panic("what's written can be read") }
  rows[0][0]
}

// Takes off what `guarded` adds. The library would also take the apostrophe from '90s or '007,
// since it can guard codes too. The download never does, so that one is put back.
pub fn unguarded(text: Str) -> Text {
  plain = csv.unescape_formula(text)
  is_own = text.starts_with("'") and not starts_like_a_formula(plain)
  if is_own { "'{plain}" } else { plain }
}

// A number such as -5 gets no guard, though "-5 degrees" does. Only the start should count here, so
// a letter is added, which keeps any text from passing for a number.
fn starts_like_a_formula(text: Str) -> Bool { guarded("{text}x").starts_with("'") }

// The tags in a file's cell. Only the first needs a guard, but the cell is cut up before any guard
// is taken off, so that each tag is read alike and their order doesn't count.
pub fn read_tags(cell: Str) -> List<Text> { tags_in(cell).map(tag => unguarded(tag)) }

// The cell to hand to the download's writer. If a tag's own apostrophe would be misread, each is
// guarded by itself. The # in front then leaves the writer nothing to add.
pub fn write_tags(tags: [Text]) -> Text {
  plain = tags.join(", ")
  if read_tags(guarded(plain)) == tags { return plain }
  tags.map(tag => "#{guarded(tag)}").join(", ")
}

test unguarded {
  "'90s"   => "'90s"
  "'Til"   => "'Til"
  "''90s"  => "'90s"
  "'=Sum"  => "=Sum"
  "''=Sum" => "'=Sum"
  "'-5"    => "-5"
  "a,'@b"  => "a,@b"
  "'9,'@b" => "'9,@b"
  "a, '@b" => "a, '@b"
}

test "a cell is guarded alike wherever it is in its row, even if it's empty" (text: Text) {
  cell = each("", "-", "-5", "'", "=", "a,") + each(text, "")
  var writer = csv.Writer.for_people(',')
  writer.write_row([cell, cell, "last"])
  expect csv.rows(writer.take_text(), ',') == [[guarded(cell), guarded(cell), "last"]]
}
