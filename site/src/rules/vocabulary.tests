const known = vocabulary([
  App("1", "", "Cards, cards and cars", ["card", "game"]),
  App("2", "", "A card game with cars", ["game"]),
])

fn offered(typed: Str) -> List<Text> {
  completions(known, typed, 4).map(it => "{it.term.label()} {it.app_count}")
}

test "completions count apps, and put exact matches and tags first" {
  expect offered("Card") == ["#card 1", "“card” 1", "“cards” 1"]
  expect offered("")[..2] == ["#game 2", "#card 1"]
}

test "a term that no app has is offered last, and only a single word can be a word" {
  expect offered("car") == ["#card 1", "“cars” 2", "“cards” 1", "“card” 1", "“car” 0"]
  expect offered("#ga") == ["#game 2", "#ga 0"]
  expect offered("sci fi") == ["#sci fi 0"]
}

test "ß and ss are different terms, but typing either offers both" {
  german = vocabulary([App("1", "", "Fußball", []), App("2", "", "FUSSBALL", [])])
  expect completions(german, "fussball", 4).map(it => it.term.label())
    == ["“fussball”", "“fußball”"]
}
