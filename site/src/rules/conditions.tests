const free_board_games = Condition {
  all_of: [:tag("game")],
  any_of: [:tag("board"), :word("chess")],
  none_of: [:tag("ads")],
}

fn app(description: Str, tags: List<Text>) -> App { App("a", "A", description, tags) }

test "each of a condition's three lists can turn an app away" {
  expect free_board_games.accepts(app("Play Chess.", ["game"]))
  expect free_board_games.accepts(app("", ["board", "game"]))
  expect not free_board_games.accepts(app("Play chess.", ["board"]))
  expect not free_board_games.accepts(app("Play go.", ["game"]))
  expect not free_board_games.accepts(app("Play chess.", ["game", "ads"]))
}

test "a word matches only a whole word of the description" {
  chess = Term.word("chess")
  expect not chess.is_in(app("A chessboard", []))
  expect not chess.is_in(App("chess", "Chess", "", ["chess"]))
  expect not Term.tag("chess").is_in(app("chess", []))
}

test "an empty condition accepts every app" (any_app: App) { expect Condition {}.accepts(any_app) }

test "a condition reads as a sentence" {
  expect free_board_games.summary() == "#game and (#board or “chess”) and not #ads"
  expect Condition { any_of: free_board_games.any_of }.summary() == "#board or “chess”"
  expect Condition {}.summary() == "anything"
}

test "a word is found straight after an emoji" {
  expect Term.word("chess").is_in(app("♟\u{fe0f}Chess", []))
}

test "a soft hyphen doesn't cut a word in two" {
  expect not Term.word("card").is_in(app("Card\u{ad}iology", []))
}

test "an accent matches whether it's one character or two" {
  cafe = app("Find a cafe\u{301}", ["cafe\u{301}"])
  expect Term.word("café").is_in(cafe) and Term.tag("café").is_in(cafe)
}
