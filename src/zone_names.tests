test "later zones of the same name are numbered" {
  expect keep_apart(["CST", "JST", "CST", "CST"]) == ["CST", "JST", "CST-2", "CST-3"]
  expect keep_apart([]) == []
}

test "a number is skipped if another zone already has that name" {
  expect keep_apart(["CST", "CST", "CST-2", "CST-2"]) == ["CST", "CST-3", "CST-2", "CST-2-2"]
}
