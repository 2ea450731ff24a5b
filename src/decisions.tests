fn requests(contents: Str) -> List<Request> {
  parse("d.txt", contents).map(each => copy each.request)
}

test "spaces around fields are ignored, and the last field is the rest of the line" {
  action = each(Action.all)
  name = CopyName { source: "Exam Board.ics", revision: 2, occurrence: "-", uid: "a | b|#c" }
  space = each("", " ", " \t ")
  line = [action.name, "Exam Board.ics", "2", "-", "*", "a | b|#c"].join("{space}|{space}")
  expect requests("{space}{line}{space}") == [:settle(action, name, "*")]
  expect requests("accept-zone{space}|{space}a.ics | (UTC) A | B{space}")
    == [:accept_zone("a.ics", "(UTC) A | B")]
}

test "comments and blank lines are skipped, but counted" {
  text = "# Spring\n\n \t\n  # choose | a\naccept-zone | a.ics | CST\n"
  expect parse("d.txt", each("", "\u{feff}") + text.replace("\n", each("\n", "\r\n")))
    == [Decision { place: Place { file: "d.txt", line: 5 }, request: :accept_zone("a.ics", "CST") }]
  expect requests(each("", "\u{feff}")) == []
}

fn problem(line: [u8]) -> Text? {
  _ = parse("d.txt", concat(["# Spring\n", line])) catch e { return "{e.line}: {e.reason}" }
  none
}

test "a malformed line is refused, with its number" {
  expect problem(each("pick | a | 2 | - | * | u", "Choose | a | 2 | - | * | u", "a.ics", "|"))
    == "2: expected choose, withdraw, accept or accept-zone"
  expect problem(each("accept-zone", "accept-zone | a", "accept-zone | a |", "accept-zone || CST"))
    == "2: expected accept-zone | SOURCE | NAME"

  number = each("two", "-1", "2.0", "99999999999999999999")
  expect problem("choose | a | {number} | - | * | u")
    == "2: expected a revision number, but found {number}"
  expect problem([0xff]) == "2: the text isn't UTF-8"
}

test "no field can be missing or empty" {
  var parts: List<Text> = ["accept", "a.ics", "2", "-", "*", "u"]
  at = each(1..6)
  if each(true, false) { parts[at] = " " } else { _ = parts.remove(at) }
  expect problem(parts.join("|"))
    == "2: expected accept | SOURCE | REVISION | OCCURRENCE | CHECK | UID"
}
