import ./plain_merge { conflicts_in }
import ./samples {
  block, calendar, cancelled, chicago, china, event, fixed_zone, from_then_on, merge_of,
  merged_calendar, open_count, published, report_on,
}

// Returns what the report says came of each decision.
fn rulings_on(files: [Text], lines: [Text]) -> List<Text> {
  report_on(files, lines)
    .lines()
    .filter_map(line => { copy (try (try line.strip_prefix("- d.txt:")).cut(' ').1) })
}

fn clash(files: [Text], lines: [Text]) -> Text? {
  found =
    try merge_of(files, lines).outcomes.filter_map(each => disagreement(each.all_rulings())).first()
  "{found.first} and {found.second} {found.problem}"
}

fn briefing(revision: Int, room: Str) -> Text {
  event("briefing|2027", ["SEQUENCE:{revision}", "DTSTART:20270420T010000Z", "LOCATION:{room}"])
}

fn sports(revision: Int, room: Str) -> Text {
  briefing(revision, room).replace("briefing|2027", "sports")
}

test "a chosen copy is published whole, with its own zone, and a bare one gets its start" {
  in_hall = event("oral", ["SEQUENCE:2", "DTSTART;TZID=CST:20270503T090000", "LOCATION:Hall"])
  alarm = block("VALARM", ["TRIGGER:-PT30M"])
  in_gym = event("oral", ["SEQUENCE:2", "DTSTART;TZID=CST:20270502T190000", "LOCATION:Gym", alarm])
  trip: List<Text> = ["DTSTART:20270510T080000Z", "SUMMARY:Museum trip"]
  files = [
    calendar([china, in_hall, event("trip", trip)]),
    calendar([chicago, in_gym]),
    calendar(["METHOD:CANCEL", event("trip", [])]),
  ]

  lines: List<Text> = ["choose | 2.ics | 2 | - | * | oral", "choose|3.ics|0|-|*|trip"]
  expect published(files, lines)
    == merged_calendar([chicago, in_gym, event("trip", [copy cancelled] + trip)])
  expect open_count(files, lines) == 0
}

test "the report says what came of each decision, in order" {
  files = [
    calendar([briefing(2, "Hall"), sports(1, "Field")]),
    calendar([briefing(2, "Gym"), sports(1, "Track")]),
    calendar([sports(3, "Pool"), briefing(2, "Lab")]),
    calendar([briefing(2, "Gym")]),
  ]

  expect report_on(files, [
    "# Spring term",
    "choose | 2.ics | 2 | - | * | briefing|2027",
    "choose | 1.ics | 2 | - | not-a-code | briefing|2027",
    "choose | 2.ics | 1 | - | * | sports",
    "choose | 3.ics | 3 | - | * | sports",
    "choose | gone.ics | 2 | - | * | briefing|2027",
  ]) == """
    No conflicts to settle.

    Decisions:
    - d.txt:2: chose 2.ics:2 over 1.ics:2, 3.ics:8
    - d.txt:3: unused, changed since
    - d.txt:4: unused, superseded
    - d.txt:5: unused, nothing to settle
    - d.txt:6: unused, no such copy

    """

  expect report_on([files[3]], ["# None yet"]) == "No conflicts to settle.\n"
}

test "changes are matched and checked against the chosen series" {
  shanghai = fixed_zone("Asia/Shanghai", "+0800")
  at_eight = event("choir", ["DTSTART:20270503T080000Z", "RRULE:FREQ=WEEKLY;COUNT=6"])
  at_nine = at_eight.replace("T08", "T09")
  chapel = event("choir", ["RECURRENCE-ID:20270510T090000Z", "LOCATION:Chapel"])
  library = event("choir", ["RECURRENCE-ID;TZID=Asia/Shanghai:20270510T170000", "LOCATION:Library"])
  files = [calendar([at_eight, chapel]), calendar([shanghai, at_nine, library])]
  lines: List<Text> = [
    "choose | 2.ics | 0 | 20270510T170000 | * | choir",
    "choose | 2.ics | 0 | - | * | choir",
  ]

  expect published(files, lines) == merged_calendar([shanghai, at_nine, library])
  expect open_count(files, lines) == 0 and open_count(files, lines[..1]) == 2
}

test "a line names its source's first such copy, of whatever kind" {
  line = "choose | 2.ics | 0 | - | * | a,b"
  hall = event(`a\,b`, ["LOCATION:Hall"])
  gym = hall.replace("Hall", "Gym")
  lab = hall.replace("Hall", "Lab")
  expect rulings_on([calendar([hall]), calendar([gym]) + calendar([lab])], [line])
    == ["chose 2.ics:2 over 1.ics:2, 2.ics:8"]
  expect rulings_on([calendar([hall]), calendar([gym.replace("VEVENT", "VTODO"), lab])], [line])
    == ["unused, nothing to settle"]

  other = each("./2.ics | 0 | - | * | a,b", "2.ics | 1 | - | * | a,b", "2.ics | 0 | - | * | A,b")
  expect rulings_on([calendar([hall]), calendar([gym])], ["choose | {other}"])
    == ["unused, no such copy"]
}

test "choices disagree only if both would be used, and their copies differ" {
  stamped = briefing(2, "Hall").replace("LOCATION", "DTSTAMP:1\nLOCATION")
  files = [calendar([briefing(2, "Hall")]), calendar([briefing(2, "Gym")]), calendar([stamped])]
  [first, second, third] =
    [1, 2, 3].map(n => "choose | {n}.ics | 2 | - | * | briefing|2027") else panic("there are three")
  expect clash(files, [second, "", first]) == "d.txt:1 and d.txt:3 choose copies that differ"
  expect clash(files, [first, second.replace("*", "0")]) is none
  expect clash(files + [calendar([briefing(3, "Lab")])], [first, second]) is none

  expect clash(files, [third, first, third]) is none
  expect published(files, [third, first, third]) == merged_calendar([stamped])
  expect rulings_on(files, [third, first, third])
    == [3, 1, 3].map(n => "chose {n}.ics:2 over 2.ics:2")
}

fn choir(revision: Int) -> Text {
  event("choir", ["SEQUENCE:{revision}", "DTSTART:20270503T090000Z", "RRULE:FREQ=WEEKLY;COUNT=6"])
}

// The choir meets on 3, 10, 17, 24 and 31 May.
fn change(day: Int, revision: Int, lines: [Text] = []) -> Text {
  time = "202705{day.zero_pad(2)}T090000Z"
  event("choir", ["SEQUENCE:{revision}", "RECURRENCE-ID:{time}", "DTSTART:{time}"] + lines)
}

fn about(action: Str, file: Int, day: Int, revision: Int) -> Text {
  "{action} | {file}.ics | {revision} | 202705{day.zero_pad(2)}T090000Z | * | choir"
}

test "accepting settles all of a change's conflicts but a tie, and leaves the calendar as it is" {
  files = [
    calendar([choir(0), from_then_on(change(11, 0))]),
    calendar([change(11, 1, ["LOCATION:Chapel"])]),
    calendar([change(11, 1, ["LOCATION:Library"]), change(12, 0)]),
  ]

  named = each(2, 3)
  lines: List<Text> = [about("accept", named, 11, 1)]
  expect open_count(files, []) == 4 and open_count(files, lines) == 2
  expect report_on(files, lines).contains("1. Copies of the 20270511T090000Z occurrence")
  expect rulings_on(files, lines + lines) == ["accepted {named}.ics:2", "accepted {named}.ics:2"]
  expect published(files, lines) == published(files, [])
  expect rulings_on(files, [about("accept", 1, 11, 0)]) == ["unused, superseded"]
}

test "each of an event's own conflicts can be accepted, but not a tie or a note" {
  (parts, line, count) = each(
    (change(10, 1), about("accept", 1, 10, 1), 1),
    (choir(0) + change(10, 1) + from_then_on(change(10, 0)), about("accept", 1, 10, 1), 1),
    (event("lost", [cancelled]), "accept | 1.ics | 0 | - | * | lost", 1),
    (sports(0, "Field") + sports(0, "Pool"), "accept | 1.ics | 0 | - | * | sports", 0),
    (choir(0).replace("WEEKLY", "HOURLY") + change(10, 1), about("accept", 1, 10, 1), 0),
  )

  files = [calendar([parts])]
  expect open_count(files, [line]) == open_count(files, []) - count
  expect (rulings_on(files, [line]) == ["unused, nothing to settle"]) == (count == 0)
}

test "accepting a zone settles its name in one source, whether undefined or the default" {
  fair = event("fair", ["DTSTART:20270601T090000"])
  talk = event("talk", ["DTSTART;TZID=Asia/Tokyo:20270602T090000"])
  files = [
    calendar(["X-WR-TIMEZONE:Asia/Tokyo", fair, talk, event("b", ["DUE;TZID=CST:20270602"])]),
    calendar([talk.replace("talk", "play")]),
  ]

  name = each("Asia/Tokyo", "asia/tokyo")
  lines: List<Text> = [
    "accept-zone | 1.ics | {name}",
    "accept-zone | 2.ics | CST",
    "accept-zone | 3.ics | CST",
  ]
  expect open_count(files, []) == 4
  expect report_on(files, lines).lines().filter(line => not line.starts_with(" ")) == [
    "2 conflicts to settle.",
    "",
    "1. The time zone CST is used at 1.ics:11, but that calendar doesn't define it.",
    "",
    "2. The time zone Asia/Tokyo is used at 2.ics:2, but that calendar doesn't define it.",
    "",
    "Decisions:",
    "- d.txt:1: accepted zone {name} in 1.ics",
    "- d.txt:2: unused, nothing to settle",
    "- d.txt:3: unused, nothing to settle",
  ]

  expect published(files, lines) == published(files, [])
}

const auditions = change(3, 1, ["SUMMARY:Auditions"])
const dress_rehearsal = change(24, 2, ["SUMMARY:Dress rehearsal"])

const in_chapel = event("choir", [
  "SEQUENCE:1",
  "RECURRENCE-ID;TZID=Asia/Shanghai:20270510T170000",
  "DTSTART;TZID=Asia/Shanghai:20270510T190000",
])

test "a withdrawn change is left out in every revision, with the zone that only it uses" {
  stop = from_then_on(change(17, 1, [cancelled]))
  shanghai = fixed_zone("Asia/Shanghai", "+0800")
  others = calendar([
    "X-WR-TIMEZONE:Asia/Tokyo",
    event("fair", ["DTSTART:20270601T090000"]),
    event("talk", ["DTSTART;TZID=Europe/Paris:20270602T090000"]),
    event("lost", [cancelled]),
    block("VFREEBUSY", []),
  ])

  files = [
    calendar([choir(1), auditions, change(10, 0), in_chapel, stop, shanghai]),
    calendar([choir(2), dress_rehearsal]),
    others,
  ]

  lines: List<Text> = [
    "withdraw | 1.ics | 1 | 20270510T170000 | * | choir",
    about("withdraw", 1, 17, 1),
    about("accept", 1, 3, 1),
    about("withdraw", 2, 24, 2),
    "accept-zone | 3.ics | Asia/Tokyo",
    "accept-zone | 3.ics | Europe/Paris",
    "accept-zone | 2.ics | Europe/Paris",
    "accept | 3.ics | 0 | - | * | lost",
  ]

  expect published(files[..2], lines) == merged_calendar([choir(2), auditions, dress_rehearsal])
  expect report_on(files, lines) == """
    No conflicts to settle.

    Decisions:
    - d.txt:1: withdrew 1.ics:21
    - d.txt:2: withdrew 1.ics:27
    - d.txt:3: accepted 1.ics:8
    - d.txt:4: unused, nothing to settle
    - d.txt:5: accepted zone Asia/Tokyo in 3.ics
    - d.txt:6: accepted zone Europe/Paris in 3.ics
    - d.txt:7: unused, nothing to settle
    - d.txt:8: accepted 3.ics:11

    Notes, which need no action:
    - The VFREEBUSY at 3.ics:15 is left out: it's no event, to-do or journal entry.

    """
}

test "a withdrawal doesn't hold back a newer revision, or take out what isn't reported" {
  files = [calendar([choir(1), change(11, 1), change(17, 1)]), calendar([change(11, 2)])]
  lines: List<Text> = [about("withdraw", 1, 11, 1), about("withdraw", 1, 17, 1)]
  expect rulings_on(files, lines) == ["unused, superseded", "unused, nothing to settle"]
  expect published(files, lines) == merged_calendar([choir(1), change(11, 2), change(17, 1)])
  expect open_count(files, lines) == 1
  expect rulings_on(
    [calendar([event("lost", [cancelled])])],
    ["withdraw | 1.ics | 0 | - | * | lost"],
  ) == ["unused, nothing to settle"]
}

test "a withdrawn change's other conflicts go with it, but a choice for it is still used" {
  files = [
    calendar([choir(0), from_then_on(change(11, 0)), change(11, 1, ["DUE;TZID=CST:20270602"])]),
    calendar([change(11, 1)]),
  ]

  withdrawal = about("withdraw", 2, 11, 1)
  expect open_count(files, []) == 4 and open_count(files, [withdrawal]) == 0
  expect published(files, [withdrawal]) == merged_calendar([choir(0)])
  expect rulings_on(files, [withdrawal, about("choose", 2, 11, 1), "accept-zone | 1.ics | CST"])
    == ["withdrew 2.ics:2", "chose 2.ics:2 over 1.ics:14", "unused, nothing to settle"]
}

test "once a cancellation is withdrawn, changes are checked against the next one" {
  stops = [11, 17].map(day => from_then_on(change(day, 0, [cancelled])))
  files = [calendar([choir(0), stops[0], dress_rehearsal]), calendar([stops[1]])]
  expect report_on(files, [about("accept", 1, 11, 0)]).contains("cancellation: 1.ics:8\n")
  expect report_on(files, [about("withdraw", 1, 11, 0)]).contains("cancellation: 2.ics:2\n")
}

test "withdrawing and accepting one change disagree, if both would be used" {
  files = [calendar([choir(0), change(11, 1)]), calendar([change(11, 1), change(11, 0)])]
  withdrawal = about("withdraw", 1, 11, 1)
  acceptance = about("accept", 2, 11, 1)
  expect clash(files, [withdrawal, acceptance])
    == "d.txt:1 and d.txt:2 withdraw and accept one change"
  expect clash(files, [withdrawal, each(withdrawal, about("accept", 2, 11, 0))]) is none
  expect clash(files, [acceptance, withdrawal.replace("*", "0")]) is none
}

test "a cancellation that's older than its series is reported, until it's withdrawn or accepted" {
  stop = from_then_on(change(10, 1, [cancelled]))
  files = [calendar(["METHOD:CANCEL", stop]), calendar([choir(2)])]
  expect published(files, []) == merged_calendar([choir(2), stop])
  expect conflicts_in(report_on(files, [])) == [
    [
      "There's a change to the 20270510T090000Z occurrence of UID choir, but it doesn't come with the newest revision of its series.",
      "Published: 1.ics:3",
      "Published series: 2.ics:2",
    ],
  ]

  (withdrawal, acceptance) = (about("withdraw", 1, 10, 1), about("accept", 1, 10, 1))
  expect published(files, [withdrawal]) == merged_calendar([choir(2)])
  expect published(files, [acceptance]) == published(files, [])
  expect open_count(files, [withdrawal]) == 0 and open_count(files, [acceptance]) == 0

  // A notice with the series' own revision number may have been sent after it.
  expect open_count([calendar([change(17, 2, [cancelled])]), files[1]], []) == 0
}
