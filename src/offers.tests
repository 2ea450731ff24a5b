import random
import ./decisions
import ./merge
import ./plain_merge { draw_school }
import ./report { Report }
import ./samples { calendar, event, fixed_zone, merge_of, offered, report_on }
import ./sources { Sources }

// Returns what's said about the decisions file under the conflicts, without the codes.
fn advice(report: Str) -> List<Text> {
  report.lines().filter_map(line => {
    if line.contains("decisions file") { return copy line.trim() }
    if not offered(report).has(line) { return none }

    var fields = line.trim().split_text(" | ").list()
    if fields.size > 4 { fields[4] = "CODE" }
    fields.join(" | ")
  })
}

fn exam(room: Str) -> Text { event("exam", ["LOCATION:{room}"]) }

fn change(revision: Int, range: Str, room: Str) -> Text {
  event("choir", ["SEQUENCE:{revision}", "RECURRENCE-ID{range}:20270511", "LOCATION:{room}"])
}

const one_line = "Or add this line to the decisions file:"
const several = "Or add one of these lines to the decisions file:"

test "a tie has a line for each copy that it lists" {
  expect report_on(["Hall", "Gym", "Hall"].map(room => calendar([exam(room)])), []) == """
    1 conflict to settle.

    1. Copies of UID exam differ, but have the same revision number, 0.
       Published: 1.ics:2
       Not published: 2.ics:2
         only in 1.ics:2: LOCATION:Hall
         only in 2.ics:2: LOCATION:Gym
       To settle it, have the right copy sent again with a higher revision number.
       Or add one of these lines to the decisions file:
         choose | 1.ics | 0 | - | de31c99fa6a8 | exam
         choose | 2.ics | 0 | - | 9276e91f3de4 | exam

    """
}

const troubled: List<Text> = [
  calendar([change(0, ";RANGE=THISANDFUTURE", "Hall"), change(1, "", "Chapel")]),
  calendar([change(1, "", "Library"), event("lost", ["STATUS:CANCELLED"])]),
  calendar([
    "X-WR-TIMEZONE:Asia/Tokyo",
    event("fair", ["DTSTART:20270601T090000", "DTEND;TZID=CST:20270601T100000"]),
  ]),
]

test "each kind of conflict has a line for each way to settle it" {
  accept = "accept | 1.ics | 1 | 20270511 | CODE | choir"
  withdraw = "withdraw | 1.ics | 1 | 20270511 | CODE | choir"
  choices = [1, 2].map(file => "choose | {file}.ics | 1 | 20270511 | CODE | choir")
  expect report_on(troubled, []).split_text("\n\n").list()[1..].map(conflict => advice(conflict))
    == [
      [several, choices[0], choices[1], withdraw],
      [several, accept, withdraw],
      [several, accept, withdraw],
      [one_line, "accept | 2.ics | 0 | - | CODE | lost"],
      [one_line, "accept-zone | 3.ics | CST"],
      [one_line, "accept-zone | 3.ics | Asia/Tokyo"],
    ]

  // A change that fits its series can't be withdrawn, and nor can one that's accepted.
  fitting = troubled + [calendar([event("choir", ["DTSTART:20270511"])])]
  expect advice(report_on(fitting, []))[..5] == [several, choices[0], choices[1], one_line, accept]
  expect advice(report_on(troubled, [accept.replace("CODE", "*")]))[..4]
    == [several, choices[0], choices[1], one_line]
}

test "each line, pasted as it's shown, settles the conflict that it's under" {
  for conflict in report_on(troubled, []).split_text("\n\n") {
    for line in offered(conflict) {
      after = report_on(troubled, [line])
      expect not after.contains("unused") and not after.contains(conflict.lines()[0][3..])
    }
  }
}

test "a copy that follows another of the same name can only be named by one that says the same" {
  files: List<Text> = [calendar([exam("Hall"), exam("Gym")])]
  expect advice(report_on(files, [])) == [
    one_line,
    "choose | 1.ics | 0 | - | CODE | exam",
    "No line in the decisions file can name the copy at 1.ics:6.",
  ]

  expect advice(report_on(files + [calendar([exam("Gym")])], []))
    .has("choose | 2.ics | 0 | - | CODE | exam")
}

test "no line is offered that wouldn't be read back" {
  uid = each(" exam", "exam ", `ex\nam`, "ex\u{1b}am", "ex\tam")
  files = ["Hall", "Gym"].map(room => calendar([exam(room)]).replace("exam", uid))
  expect advice(report_on(files, []))
    == [1, 2].map(file => "No line in the decisions file can name the copy at {file}.ics:2.")
  expect advice(report_on([calendar([event("a", ["DUE;TZID={each("", " CST")}:20270601"])])], []))
    == ["No line in the decisions file can name that zone in 1.ics."]
}

fn advice_on(files: [(Str, Text)]) -> List<Text> {
  var input = Sources {}
  for (name, entry) in files { input.add_file(name, calendar([entry])) }
  advice(Report(merge.merge(input, decisions.parse("d.txt", ""))).text())
}

test "if the published copy's source can't be named, another that will do is" {
  odd = each("a|b.ics", " a.ics", "a | 0 | - | * | b")
  gym = "choose | b.ics | 0 | - | CODE | exam"
  expect advice_on([(odd, exam("Hall")), ("b.ics", exam("Gym")), ("b.ics", exam("Gym"))])
    == [one_line, gym, "No line in the decisions file can name the copy at {odd}:2."]
  expect advice_on([(odd, exam("Hall")), ("b.ics", exam("Gym")), ("c.ics", exam("Hall"))])
    == [several, gym.replace("b.ics", "c.ics"), gym]
  expect advice_on([(odd, change(0, "", "Hall")), ("b.ics", change(0, "", "Hall"))])
    .has("withdraw | b.ics | 0 | 20270511 | CODE | choir")
}

test "pasting one line after another settles all that can be named" (seed: u64) {
  var rng = random.new(seed)
  files = draw_school(edit rng).files

  // In the next export, every line has moved, and there's another event, with a zone of its own.
  other = calendar([fixed_zone("CST", "+0100"), event("b", ["DUE;TZID=CST:20270301T090000"])])
  var later = files.map(file => "\n" + file.replace("DTSTAMP:", "DTSTAMP:1"))
  later[0] = other + later[0]

  var lines = List<Text>(), report = report_on(files, [])
  while rng.choice(offered(report)) is some(line) {
    lines.push(line)
    expect not merge_of(files, lines).outcomes
      .any(each => settling.disagreement(each.all_rulings()) is not none)
    report = report_on(files, lines)
    for shown in [report, report_on(later, lines)] {
      expect shown.contains("- d.txt:{lines.size}: ")
      expect not shown.contains("- d.txt:{lines.size}: unused")
    }
  }

  for conflict in report.split_text("\n\n") {
    expect conflict.contains("Published: ") == conflict.contains("No line in the decisions file")
  }
}
