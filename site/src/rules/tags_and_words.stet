// What a tag is, and what a word is. Apps, conditions and the form all cut and spell their text
// here, so that they can compare it exactly.
import unicode

// The tags in a text, tidied and once each. A comma, a semicolon or a # that follows white space
// begins a new one. It's normalized first, since that can make a semicolon.
pub fn tags_in(text: Str) -> List<Text> {
  normal = unicode.nfc(text)
  var tags = List<Text>(), start = 0, follows_space = false
  for (at, c) in unicode.char_indices(normal) {
    if c is ',' | ';' or (c == '#' and follows_space) {
      tags.push(tidy_tag(normal[start..at]))
      start = at + 1
    }

    follows_space = c.is_space()
  }

  tags.push(tidy_tag(normal[start..]))
  distinct(tags.filter(tag => not tag.is_empty()))
}

// The tags of several texts together. A tag that's already tidy comes out as it went in.
pub fn distinct_tags(texts: [Text]) -> List<Text> {
  distinct(texts.flat_map(text => tags_in(text)))
}

// People write the same tag as "Offline", " offline" and "#offline". A tag is tidied again whenever
// it's read back, so a second time mustn't change it.
fn tidy_tag(typed: Str) -> Text {
  var rest = unicode.trim(typed)
  while rest.strip_prefix("#") is some(shorter) { rest = unicode.trim(shorter) }

  // The page shows these as spaces, and a download would guard what follows them as a new cell.
  lines = unicode.split_where(rest, c => c is '\t' | '\n' | '\r')
  respelled(lines.filter(line => not line.is_empty()).join(" "))
}

// The one way that a tag or a word is kept, whatever its case and however its accents are encoded.
// It's shown too, so it isn't `unicode.name_key`, which would misspell "fußball".
fn respelled(text: Str) -> Text { unicode.nfc(unicode.lower(text)) }

// A word is a run of letters and digits, so "turn-based" is two words. A soft hyphen isn't seen,
// and doesn't end one.
pub fn words_of(text: Str) -> List<Text> {
  unicode
    .split_where(unicode.nfc(text.replace("\u{ad}", "")), c => not is_in_word(c))
    .filter(word => not word.is_empty())
    .map(word => respelled(word))
}

// Many emoji end in a variation selector or a keycap, which Unicode counts as marks, like accents.
fn is_in_word(c: Char) -> Bool {
  unicode.is_word_char(c)
    and not unicode.is_default_ignorable(c)
    and unicode.mark_category(c) != :enclosing_mark
}

// What a category for this tag is called at first, such as "Turn based" for turn-based.
pub fn name_for_tag(tag: Str) -> Text {
  initial = unicode.first_graphemes(tag, 1)
  unicode.upper(initial) + tag[initial.size..].replace("-", " ")
}

fn distinct(texts: [Text]) -> List<Text> {
  claim result.all_distinct(text => text)
  claim every text: Text { result.has(text) == texts.has(text) }

  Set.of(texts).keys()
}

test tidy_tag {
  "##"        => ""
  " # #C# "   => "c#"
  "Sci\r\nFi" => "sci fi"
}

test "tidying a tag twice is the same as once" (typed: Text) {
  expect tidy_tag(tidy_tag(typed)) == tidy_tag(typed)
  for tag in tags_in(typed) { expect tags_in(tag) == [tag] }
}
