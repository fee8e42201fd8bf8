// The outline that a first visit shows. Its mistakes are on purpose, so that there's something to
// mend.
import ../rules/categories { Id, root }
import ../rules/conditions { Condition, Term }
import ../rules/outline { Outline }
import ../rules/tree { Tree }

// Each line has a category's name, and then the terms of which an app needs any one. A line that's
// indented is a child of the last one that isn't.
const sample_text = """
  Games: #game
    Puzzles: #puzzle
    Board & card: #board #card
    Chess: chess
    Arcade: #arcade
    Strategy: #strategy
  Music: #audio
    Players: #player
    Radio: #radio
  Reading: #news #books
    News feeds: #rss
    Books: #books
  Podcasts: #podcast
  Messaging: #messaging
    Chat: #chat
    Email: #email
    Fax: fax
  Productivity: #productivity
    Notes: #notes
    To-do lists: #tasks
  Tools: #tool
  Security: #security
    Passwords: password
  Travel: #travel
    Maps: #maps
  Health: #health #fitness
    Fitness: #fitness
  Pictures: #photo #video
    Video: #video
  Learning: #learning
  Money: #finance
  """

pub fn sample_outline() -> Outline {
  var built = Tree(), latest_top: Id = root
  for line in sample_text.lines() {
    (name, some(terms)) = line.cut(':') else panic("a line has a colon")
    parent = if line.starts_with(" ") { latest_top } else { root }
    if parent == root { latest_top = built.next_id }
    built.add(parent, name.trim(), any_of(terms.words().map(word => read_term(word))))
  }

  Outline(built)
}

fn read_term(word: Str) -> Term {
  if word.strip_prefix("#") is some(tag) { :tag(tag) } else { :word(word) }
}

fn any_of(terms: [Term]) -> Condition {
  if terms.size == 1 { Condition { all_of: terms } } else { Condition { any_of: terms } }
}
