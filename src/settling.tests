import ./report { Report }
import ./samples { block, calendar, decided, event, fixed_zone, merged_calendar }

fn published(files: [Text], lines: [Text]) -> Text {
  decided(files, lines).calendar(none).replace("\r", "")
}

fn report_on(files: [Text], lines: [Text]) -> Text { Report(decided(files, lines)).text() }

fn open_count(files: [Text], lines: [Text]) -> Int {
  Report(decided(files, lines)).conflict_count()
}

// Returns what the report says came of each decision.
fn outcomes(files: [Text], lines: [Text]) -> List<Text> {
  report_on(files, lines)
    .lines()
    .filter_map(line => { copy (try (try line.strip_prefix("- d.txt:")).cut(' ').1) })
}

fn clash(files: [Text], lines: [Text]) -> Text? {
  found = try decided(files, lines).chosen.filter_map(each => disagreement(each)).first()
  "{found.first} and {found.second} {found.problem}"
}

fn briefing(revision: Int, room: Str) -> Text {
  event("briefing|2027", ["SEQUENCE:{revision}", "DTSTART:20270420T010000Z", "LOCATION:{room}"])
}

fn sports(revision: Int, room: Str) -> Text {
  briefing(revision, room).replace("briefing|2027", "sports")
}

const cancelled = "STATUS:CANCELLED"

test "a chosen copy is published whole, with its own zone, and a bare one gets its start" {
  chicago = fixed_zone("CST", "-0600")
  in_hall = event("oral", ["SEQUENCE:2", "DTSTART;TZID=CST:20270503T090000", "LOCATION:Hall"])
  alarm = block("VALARM", ["TRIGGER:-PT30M"])
  in_gym = event("oral", ["SEQUENCE:2", "DTSTART;TZID=CST:20270502T190000", "LOCATION:Gym", alarm])
  trip: List<Text> = ["DTSTART:20270510T080000Z", "SUMMARY:Museum trip"]
  files = [
    calendar([fixed_zone("CST", "+0800"), in_hall, event("trip", trip)]),
    calendar([chicago, in_gym]),
    calendar(["METHOD:CANCEL", event("trip", [])]),
  ]

  lines: List<Text> = ["choose | 2.ics | 2 | - | * | oral", "choose|3.ics|0|-|*|trip"]
  expect published(files, lines)
    == merged_calendar([chicago, in_gym, event("trip", [copy cancelled] + trip)])
  expect open_count(files, lines) == 0
}

test "the report says what came of each decision, in order" {
  files = [
    calendar([briefing(2, "Hall"), sports(1, "Field")]),
    calendar([briefing(2, "Gym"), sports(1, "Track")]),
    calendar([sports(3, "Pool"), briefing(2, "Lab")]),
    calendar([briefing(2, "Gym")]),
  ]

  expect report_on(files, [
    "# Spring term",
    "choose | 2.ics | 2 | - | * | briefing|2027",
    "choose | 1.ics | 2 | - | not-a-code | briefing|2027",
    "choose | 2.ics | 1 | - | * | sports",
    "choose | 3.ics | 3 | - | * | sports",
    "choose | gone.ics | 2 | - | * | briefing|2027",
  ]) == """
    No conflicts to settle.

    Decisions:
    - d.txt:2: chose 2.ics:2 over 1.ics:2, 3.ics:8
    - d.txt:3: unused, changed since
    - d.txt:4: unused, superseded
    - d.txt:5: unused, nothing to settle
    - d.txt:6: unused, no such copy

    """

  expect report_on([files[3]], ["# None yet"]) == "No conflicts to settle.\n"
}

test "changes are matched and checked against the chosen series" {
  shanghai = fixed_zone("Asia/Shanghai", "+0800")
  at_eight = event("choir", ["DTSTART:20270503T080000Z", "RRULE:FREQ=WEEKLY;COUNT=6"])
  at_nine = at_eight.replace("T08", "T09")
  chapel = event("choir", ["RECURRENCE-ID:20270510T090000Z", "LOCATION:Chapel"])
  library = event("choir", ["RECURRENCE-ID;TZID=Asia/Shanghai:20270510T170000", "LOCATION:Library"])
  files = [calendar([at_eight, chapel]), calendar([shanghai, at_nine, library])]
  lines: List<Text> = [
    "choose | 2.ics | 0 | 20270510T170000 | * | choir",
    "choose | 2.ics | 0 | - | * | choir",
  ]

  expect published(files, lines) == merged_calendar([shanghai, at_nine, library])
  expect open_count(files, lines) == 0 and open_count(files, lines[..1]) == 2
}

test "a line names its source's first such copy, of whatever kind" {
  line = "choose | 2.ics | 0 | - | * | a,b"
  hall = event(`a\,b`, ["LOCATION:Hall"])
  gym = hall.replace("Hall", "Gym")
  lab = hall.replace("Hall", "Lab")
  expect outcomes([calendar([hall]), calendar([gym]) + calendar([lab])], [line])
    == ["chose 2.ics:2 over 1.ics:2, 2.ics:8"]
  expect outcomes([calendar([hall]), calendar([gym.replace("VEVENT", "VTODO"), lab])], [line])
    == ["unused, nothing to settle"]

  other = each("./2.ics | 0 | - | * | a,b", "2.ics | 1 | - | * | a,b", "2.ics | 0 | - | * | A,b")
  expect outcomes([calendar([hall]), calendar([gym])], ["choose | {other}"])
    == ["unused, no such copy"]
}

test "choices disagree only if both would be used, and their copies differ" {
  stamped = briefing(2, "Hall").replace("LOCATION", "DTSTAMP:1\nLOCATION")
  files = [calendar([briefing(2, "Hall")]), calendar([briefing(2, "Gym")]), calendar([stamped])]
  [first, second, third] =
    [1, 2, 3].map(n => "choose | {n}.ics | 2 | - | * | briefing|2027") else panic("there are three")
  expect clash(files, [second, "", first]) == "d.txt:1 and d.txt:3 choose copies that differ"
  expect clash(files, [first, second.replace("*", "0")]) is none
  expect clash(files + [calendar([briefing(3, "Lab")])], [first, second]) is none

  expect clash(files, [third, first, third]) is none
  expect published(files, [third, first, third]) == merged_calendar([stamped])
  expect outcomes(files, [third, first, third])
    == [3, 1, 3].map(n => "chose {n}.ics:2 over 2.ics:2")
}
