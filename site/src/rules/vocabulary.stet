// The tags and words to offer to someone who's writing a condition.
import unicode
import ./apps { App }
import ./conditions { Term }
import ./tags_and_words { tags_in, words_of }

pub data Usage { term: Term, app_count: Int }

// Every term that these apps have, with the tags first and then the commonest first.
pub fn vocabulary(apps: [App]) -> List<Usage> {
  var tags = Map<Text, Int>(), words = Map<Text, Int>()
  for app in apps {
    for tag in app.tags { tags.get_or_insert(tag, 0) += 1 }
    for word in app.words { words.get_or_insert(word, 0) += 1 }
  }

  tag_usages = tags.map((tag, app_count) => Usage { term: :tag(tag), app_count })
  word_usages = words.map((word, app_count) => Usage { term: :word(word), app_count })
  tag_usages.sorted_by(it => -it.app_count) + word_usages.sorted_by(it => -it.app_count)
}

// The terms that begin with what was typed, with any exact match first. A # asks for tags alone.
// What was typed is offered even if no app has it, since a later app may. But no app can have
// several tags as one, so nothing is offered for those.
pub fn completions(known: [Usage], typed: Str, most: Size) -> List<Usage> {
  typed_tags = tags_in(typed)
  if typed_tags.size > 1 { return [] }
  start = typed_tags.first() else ""
  start_key = unicode.name_key(start)
  wants_tag = typed.trim().starts_with("#")
  var found = known.filter(
    it => (it.term is :tag(_) or not wants_tag)
      and unicode.name_key(it.term.text()).starts_with(start_key)
  )
  found.sort_by(it => it.term.text() != start)
  found.truncate(most)

  literal: Term = if wants_tag or words_of(start) != [start] { :tag(start) } else { :word(start) }
  if not start.is_empty() and not found.any(it => it.term == literal) {
    found.push(Usage { term: literal, app_count: 0 })
  }

  found
}
