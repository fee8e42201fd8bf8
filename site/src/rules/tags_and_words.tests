import ./apps { App }
import ./conditions { Condition }
import ./search { search }
import ./vocabulary { completions, vocabulary }

table Word | start: Str | end: Str {
  chess    | "che"      | "ss"
  cafe     | "café"     | "s"
  cosmos   | "κόσ"      | "μος"
  korean   | "한"       | "글"
  hindi    | "हिं"       | "दी"
  number   | "20"       | "48"
}

// What may come between two words.
table Gap | text: Str {
  space   | " "
  hyphen  | "-"
  emoji   | "✔\u{fe0f}"
  keycap  | "#\u{fe0f}\u{20e3}"
  unequal | "≠"
  unseen  | "\u{200b}"
}

// One of the ways that a word can be stored, all of which a reader takes for the same word.
data Spelling { word: Word, is_upper: Bool, is_decomposed: Bool, can_break: Bool, gap: Gap }

fn Spelling.plain(self) -> Text { "{@word.start}{@word.end}" }

fn Spelling.of(self, text: Str) -> Text {
  cased = if @is_upper { unicode.upper(text) } else { "{text}" }
  if @is_decomposed { unicode.nfd(cased) } else { cased }
}

fn Spelling.in_prose(self) -> Text {
  soft_hyphen = if @can_break { "\u{ad}" } else { "" }
  @of("{@gap.text}{@word.start}{soft_hyphen}{@word.end}")
}

test "a description has just the words that a reader sees" (spellings: [Spelling]) {
  expect words_of(spellings.map(it => it.in_prose()).join("")) == spellings.map(it => it.plain())
}

test "a condition, a completion and a search find a word however each side spells it" (
  stored: Spelling,
  typed: Spelling,
) {
  written = stored.of(stored.plain())
  app = App("1", written, stored.in_prose(), [written])
  (asked, start) = (typed.of(typed.plain()), typed.of(typed.word.start))
  is_same = stored.word == typed.word

  expect Condition { all_of: [:tag(asked), :word(asked)] }.tidied().accepts(app) == is_same
  expect completions(vocabulary([app]), start, 5).count(it => it.term.is_in(app))
    == 2 * Int(is_same)
  expect search([app], start, 5).listed.size == Int(is_same)
}

test "an app's own terms aren't changed by the tidying of a saved outline" (text: Text) {
  app = App("1", "", text, [text])
  condition = Condition { all_of: vocabulary([app]).map(it => it.term) }
  expect condition.tidied() == condition
}
