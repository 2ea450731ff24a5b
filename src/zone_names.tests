test "later zones of the same name get a letter" {
  expect keep_apart(["CST", "JST", "CST", "CST"]) == ["CST", "JST", "CST-B", "CST-C"]
  expect keep_apart([]) == []
  expect keep_apart(List.filled(28, "CST"))[25..] == ["CST-Z", "CST-AA", "CST-AB"]
}

test "a letter is skipped if another zone already has that name" {
  expect keep_apart(["CST", "CST", "CST-B", "CST-B"]) == ["CST", "CST-C", "CST-B", "CST-B-B"]
}

test "case makes no difference, except between zones that have no definition" {
  expect keep_apart(["CST", "cst", "cst-b"]) == ["CST", "cst-C", "cst-b"]
  expect keep_apart(["CST", "cst", "Cst"], undefined: 2) == ["CST", "cst", "Cst-B"]
}
