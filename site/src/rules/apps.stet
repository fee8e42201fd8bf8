// The entries of the catalog.
import ./tags_and_words { distinct_tags, words_of }

// `words` has the words of the description. They and the tags are each listed once, in the one
// spelling that tags_and_words.stet gives them.
pub type App {
  pub readonly key id: Text,
  pub readonly name: Text,
  pub readonly description: Text,
  pub readonly tags: List<Text>,
  pub readonly words: Set<Text>,
}
  claim @tags.all_distinct(tag => tag)

// The tags go through one rule here, so that every app's are tidy, wherever they came from. An
// older version may have saved several as one. A file's have been cut already, but two of them can
// turn out the same once their guards are off.
pub fn App.new(id: Str, name: Str, description: Str, tags: [Text]) -> App {
  App { id, name, description, tags: distinct_tags(tags), words: Set.of(words_of(description)) }
}

// The position of the first of these tags that the app has.
pub fn App.first_tag_among(self, tags: [Text]) -> Size? { tags.find_where(tag => @tags.has(tag)) }

test "tags and words are kept once each, whatever their case" {
  app = App("a", "A", "Turn-based CHESS, and more chess. Échecs!", [
    "Game", " #game ", "", "sci fi",
  ])
  expect app.tags == ["game", "sci fi"]
  expect app.words.keys() == ["turn", "based", "chess", "and", "more", "échecs"]
}
