import ./samples { calendar, event, merge_of }

// Each copy is a UID, a revision number and a title, in a file of its own. Returns the file of each
// UID's winner, and then those of its rivals.
fn standings(copies: [(Str, Int, Str)]) -> List<Text> {
  files = copies.map(((uid, revision, title)) => {
    calendar([event(uid, ["SEQUENCE:{revision}", "SUMMARY:{title}"])])
  })

  merge_of(files).outcomes.map(each => {
    ([each.choice.winner] + each.choice.rivals).map(entry => copy entry.place.file).join(" ")
  })
}

test "the higher revision wins, wherever it comes" {
  expect standings([("a", 10, "new"), ("a", 9, "old")]) == ["1.ics"]
  expect standings([("a", 9, "old"), ("b", 0, "other"), ("a", 10, "new")]) == ["3.ics", "2.ics"]
  expect standings([]) == []
}

test "the first of tied copies wins, and only those that differ are rivals" {
  expect standings([("a", 1, "x"), ("a", 1, "y"), ("a", 1, "x"), ("a", 0, "z"), ("a", 1, "z")])
    == ["1.ics 2.ics 5.ics"]
}

test "a higher revision settles a tie" {
  expect standings([("a", 1, "x"), ("a", 1, "y"), ("a", 2, "z")]) == ["3.ics"]
}
