// How a name answers to "go ban", best first.
table Likeness | name_text: Str | rank: Int {
  same         | "Go Ban"       | 0
  shouted      | "GO BAN"       | 0
  longer       | "Go Ban 2"     | 1
  run_on       | "Go Bananas"   | 1
  inside       | "My Go Ban"    | 2
  reordered    | "Ban Go"       | 2
  half         | "Go"           | 3
}

test "a search lists whole names, then those that begin with the text, then the rest" (
  names: [Likeness],
  most: u8,
) {
  listed = names.map(it => App("", it.name_text, "", []))
  positions = List.filled_by(names.size, at => Size(at))
  wanted = [0, 1, 2].flat_map(rank => positions.filter(at => names[at].rank == rank))
  found = search(listed, " go ban", most)
  expect found.listed == wanted[..min(wanted.size, most)]
  expect found.listed.size + found.more == wanted.size
}
