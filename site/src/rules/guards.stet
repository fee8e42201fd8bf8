// The download guards a cell that a spreadsheet would run as a formula by putting an apostrophe
// before it. People's own text has apostrophes too, so these tell the two apart.
import csv

// A text as the download's cell has it.
pub fn guarded(text: Str) -> Text {
  var writer = csv.Writer.for_people(',')
  writer.write_row([text, "end"])
  rows = csv.rows(writer.take_text(), ',') catch _ { panic("what's written can be read") }
  rows[0][0]
}

// Takes off what `guarded` adds. The library would also take the apostrophe from '90s or '007,
// since it can guard codes too, but the download never does.
pub fn unguarded(text: Str) -> Text {
  plain = csv.unescape_formula(text)

  // Whether -5 is guarded depends on what follows it, and a letter always has it guarded.
  is_own = text.starts_with("'") and not guarded("{plain}x").starts_with("'")
  if is_own { "'{plain}" } else { plain }
}

test unguarded {
  "'90s"   => "'90s"
  "'Til"   => "'Til"
  "''90s"  => "'90s"
  "'=Sum"  => "=Sum"
  "''=Sum" => "'=Sum"
  "'-5"    => "-5"
  "a,'@b"  => "a,@b"
  "'9,'@b" => "'9,@b"
  "a, '@b" => "a, '@b"
}
