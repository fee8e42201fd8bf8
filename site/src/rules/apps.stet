// The entries of the catalog.
import unicode

// `words` has the words of the description. They and the tags are `respelled`, and each is listed
// once.
pub type App {
  pub readonly key id: Text,
  pub readonly name: Text,
  pub readonly description: Text,
  pub readonly tags: List<Text>,
  pub readonly words: Set<Text>,
}
  claim @tags.all_distinct(tag => tag)

// An older version may have saved several tags as one, so each is read as a file's would be.
pub fn App.new(id: Str, name: Str, description: Str, tags: [Text]) -> App {
  App {
    id,
    name,
    description,
    tags: distinct(tags.flat_map(tag => tags_in(tag))),
    words: Set.of(words_of(description)),
  }
}

// The position of the first of these tags that the app has.
pub fn App.first_tag_among(self, tags: [Text]) -> Size? { tags.find_where(tag => @tags.has(tag)) }

// What a category for this tag is called at first, such as "Turn based" for turn-based.
pub fn name_for_tag(tag: Str) -> Text {
  initial = unicode.first_graphemes(tag, 1)
  unicode.upper(initial) + tag[initial.size..].replace("-", " ")
}

// The tags in a text, tidied and once each. A comma, a semicolon or a # that follows white space
// begins a new one. It's normalized first, since that can make a semicolon.
pub fn tags_in(text: Str) -> List<Text> {
  normal = unicode.nfc(text)
  var tags = List<Text>(), start = 0, follows_space = false
  for (at, c) in unicode.char_indices(normal) {
    if c is ',' | ';' or (c == '#' and follows_space) {
      tags.push(tidy_tag(normal[start..at]))
      start = at + 1
    }

    follows_space = c.is_space()
  }

  tags.push(tidy_tag(normal[start..]))
  distinct(tags.filter(tag => not tag.is_empty()))
}

// People write the same tag as "Offline", " offline" and "#offline". A tag is tidied again whenever
// it's read back, so a second time mustn't change it.
fn tidy_tag(typed: Str) -> Text {
  var rest = unicode.trim(typed)
  while rest.strip_prefix("#") is some(shorter) { rest = unicode.trim(shorter) }

  // The page shows these as spaces, and a download would guard what follows them as a new cell.
  lines = unicode.split_where(rest, c => c is '\t' | '\n' | '\r')
  respelled(lines.filter(line => not line.is_empty()).join(" "))
}

// The one way that a tag or a word is kept, whatever its case and however its accents are encoded.
// It's shown too, so it isn't `unicode.name_key`, which would misspell "fußball".
fn respelled(text: Str) -> Text { unicode.nfc(unicode.lower(text)) }

// A word is a run of letters and digits, so "turn-based" is two words. A soft hyphen isn't seen,
// and doesn't end one.
pub fn words_of(text: Str) -> List<Text> {
  unicode
    .split_where(unicode.nfc(text.replace("\u{ad}", "")), c => not is_in_word(c))
    .filter(word => not word.is_empty())
    .map(word => respelled(word))
}

// Many emoji end in a variation selector or a keycap, which Unicode counts as marks, like accents.
fn is_in_word(c: Char) -> Bool {
  unicode.is_word_char(c)
    and not unicode.is_default_ignorable(c)
    and unicode.mark_category(c) != :enclosing_mark
}

// `listed` has positions in the catalog, and `more` counts the matches that were left out.
pub data Matches { listed: List<Size> = [], more: Size = 0 }

// Up to `most` apps whose names contain every word that was typed. After any that have just that
// name come those that begin with it.
pub fn search(apps: [App], typed: Str, most: Size) -> Matches {
  // An app whose whole name was typed only comes after others of that name, or is left out for
  // them.
  claim every position, app in apps {
    if is_named(app, typed) {
      result.listed[..(result.listed.find(position) else result.listed.size)].all(
        it => is_named(apps[it], typed)
      )
    }
  }

  // It's only left out if the list is full, and then it's counted.
  claim every position, app in apps {
    if is_named(app, typed) and not unicode.name_key(typed).is_empty() {
      result.listed.has(position) or (result.listed.size == most and result.more > 0)
    }
  }

  wanted = unicode.name_key(typed)
  if wanted.is_empty() { return Matches {} }
  var whole = List<Size>(), beginning = List<Size>(), others = List<Size>()
  for position, app in apps {
    invariant every it in whole { it < position and is_named(apps[it], typed) }
    invariant every it in 0..position { whole.has(it) or not is_named(apps[it], typed) }

    name = unicode.name_key(app.name)
    if name == wanted {
      whole.push(position)
    } else if name.starts_with(wanted) {
      beginning.push(position)
    } else if wanted.words().all(word => name.contains(word)) {
      others.push(position)
    }
  }

  found = whole + beginning + others
  count = min(found.size, most)
  Matches { listed: found[..count], more: found.size - count }
}

spec fn is_named(app: App, typed: Str) -> Bool {
  unicode.name_key(app.name) == unicode.name_key(typed)
}

fn distinct(texts: [Text]) -> List<Text> {
  claim result.all_distinct(text => text)
  claim every text: Text { result.has(text) == texts.has(text) }

  Set.of(texts).keys()
}

test "tags and words are kept once each, whatever their case" {
  app = App("a", "A", "Turn-based CHESS, and more chess. Échecs!", [
    "Game", " #game ", "", "sci fi",
  ])
  expect app.tags == ["game", "sci fi"]
  expect app.words.keys() == ["turn", "based", "chess", "and", "more", "échecs"]
}

test tidy_tag {
  "##"        => ""
  " # #C# "   => "c#"
  "Sci\r\nFi" => "sci fi"
}

test "tidying a tag twice is the same as once" (typed: Text) {
  expect tidy_tag(tidy_tag(typed)) == tidy_tag(typed)
  for tag in tags_in(typed) { expect tags_in(tag) == [tag] }
}

test "a search puts the names that begin with the text first" {
  listed = ["Pocket Chess", "Chess Clock", "Go"].map(name => App(name, name, "", []))
  expect search(listed, " CHE", 5).listed == [1, 0] and search(listed, "che", 1).listed == [1]
  expect search(listed, "chess pocket", 5).listed == [0] and search(listed, " ", 5) == Matches {}
}

test "a search finds a name from any start of it, though a last capital sigma lowers differently" {
  expect search([App("1", "ΚΟΣΜΟΣ", "", [])], "ΚΟΣ", 5).listed == [0]
}
