// What a category asks of an app.
import json { Json }
import ./apps { App }
import ./tags_and_words { tags_in, words_of }

pub type Term = tag(Text) | word(Text)
pub Term is Json

// An app is accepted if it has all of the first terms, at least one of the second and none of the
// third. An empty list asks for nothing, so an empty condition accepts every app.
pub data Condition { all_of: List<Term> = [], any_of: List<Term> = [], none_of: List<Term> = [] }
pub Condition is Json

pub fn Term.is_in(self, app: App) -> Bool {
  match self {
    :tag(tag) => app.tags.has(tag)
    :word(word) => app.words.has(word)
  }
}

// Whether any app could have this term, once it's tidied.
pub fn Term.can_match(self) -> Bool {
  match self {
    :tag(tag) => tags_in(tag).size == 1
    :word(word) => words_of(word).size == 1
  }
}

pub fn Term.text(self) -> Str {
  match self {
    :tag(text) | :word(text) => text
  }
}

pub fn Term.label(self) -> Text {
  match self {
    :tag(tag) => "#{tag}"
    :word(word) => "“{word}”"
  }
}

pub fn Condition.tagged(tag: Str) -> Condition { Condition { all_of: [:tag(tag)] } }

pub fn Condition.terms(self) -> List<Term> { @all_of + @any_of + @none_of }

// The condition with its terms spelled as an app's are, since they're compared exactly.
pub fn Condition.tidied(self) -> Condition {
  Condition {
    all_of: tidy_terms(@all_of),
    any_of: tidy_terms(@any_of),
    none_of: tidy_terms(@none_of),
  }
}

fn tidy_terms(terms: [Term]) -> List<Term> {
  terms.map(term => match term {
    :tag(tag) => Term.tag(if tags_in(tag) is [only] { only } else { tag })
    :word(word) => Term.word(if words_of(word) is [only] { only } else { word })
  })
}

pub fn Condition.is_empty(self) -> Bool {
  @all_of.is_empty() and @any_of.is_empty() and @none_of.is_empty()
}

pub fn Condition.accepts(self, app: App) -> Bool {
  spec has_all = every term in @all_of { term.is_in(app) }
  spec has_any = any term in @any_of { term.is_in(app) }
  spec has_none = every term in @none_of { not term.is_in(app) }
  claim result == (has_all and (has_any or @any_of.is_empty()) and has_none)

  @all_of.all(term => term.is_in(app))
    and (@any_of.is_empty() or @any_of.any(term => term.is_in(app)))
    and not @none_of.any(term => term.is_in(app))
}

// The condition in one line, such as `#game and (#board or “chess”) and not #ads`.
pub fn Condition.summary(self) -> Text {
  if @is_empty() { return "anything" }
  var clauses = @all_of.map(term => term.label())
  choices = @any_of.map(term => term.label()).join(" or ")
  if not @any_of.is_empty() {
    stands_alone = @any_of.size == 1 or (@all_of.is_empty() and @none_of.is_empty())
    clauses.push(if stands_alone { choices } else { "({choices})" })
  }

  clauses.append(@none_of.map(term => "not {term.label()}"))
  clauses.join(" and ")
}
