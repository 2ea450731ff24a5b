fn standings(copies: [(Str, Int, Str)]) -> List<Standing> {
  candidates =
    copies.map(((key, revision, content)) => { Candidate<Text, Text> { key, revision, content } })

  choose(candidates).values()
}

test "the higher revision wins, wherever it comes" {
  expect standings([("a", 10, "new"), ("a", 9, "old")]) == [Standing { winner: 0 }]
  expect standings([("a", 9, "old"), ("b", 0, "other"), ("a", 10, "new")])
    == [Standing { winner: 2 }, Standing { winner: 1 }]
  expect standings([]) == []
}

test "the first of tied copies wins, and only those that differ are rivals" {
  expect standings([("a", 1, "x"), ("a", 1, "y"), ("a", 1, "x"), ("a", 0, "z"), ("a", 1, "z")])
    == [Standing { winner: 0, rivals: [1, 4] }]
}

test "a higher revision settles a tie" {
  expect standings([("a", 1, "x"), ("a", 1, "y"), ("a", 2, "z")]) == [Standing { winner: 2 }]
}
