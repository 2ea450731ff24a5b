fn decisions(copies: [(Str, Int, Str)]) -> List<Decision> {
  candidates =
    copies.map(((key, revision, content)) => { Candidate<Text, Text> { key, revision, content } })

  choose(candidates).values()
}

test "the higher revision wins, wherever it comes" {
  expect decisions([("a", 10, "new"), ("a", 9, "old")]) == [Decision { winner: 0 }]
  expect decisions([("a", 9, "old"), ("b", 0, "other"), ("a", 10, "new")])
    == [Decision { winner: 2 }, Decision { winner: 1 }]
  expect decisions([]) == []
}

test "the first of tied copies wins, and only those that differ are rivals" {
  expect decisions([("a", 1, "x"), ("a", 1, "y"), ("a", 1, "x"), ("a", 0, "z"), ("a", 1, "z")])
    == [Decision { winner: 0, rivals: [1, 4] }]
}

test "a higher revision settles a tie" {
  expect decisions([("a", 1, "x"), ("a", 1, "y"), ("a", 2, "z")]) == [Decision { winner: 2 }]
}
