import ./report { Report }
import ./samples {
  block, calendar, chicago, china, event, fixed_zone, merge_of, open_count, published,
}

// Returns the code for the copy that this line names, which has * as its check.
fn code_for(line: Str, files: [Text]) -> Text {
  merged = merge_of(files, [line])
  office = merged.office else panic("there are decisions")
  outcome =
    merged.outcomes.first_where(each => not each.all_rulings().is_empty()) else panic("it's named")
  ruling = outcome.all_rulings()[0]
  office.code(
    office.codes.conflict(ruling.action, outcome.choice.tied(), outcome.conflicts()),
    ruling.named,
  )
}

// Takes the code from a run on the files `before`, and tells whether it fits in a run on `after`.
fn still_fits(line: Str, before: [Text], after: [Text], later_line: Str? = none) -> Bool {
  coded = (later_line else line).replace("*", code_for(line, before))
  report = Report(merge_of(after, [coded]))
  if not report.text().contains("d.txt:1: unused") { return true }

  expect report.text().contains("d.txt:1: unused, changed since\n")
  expect report.conflict_count() == open_count(after, [])
  expect published(after, [coded]) == published(after, [])
  false
}

fn exam(room: Str) -> Text {
  alarms = ["-P1D", "-PT1H"].map(trigger => block("VALARM", ["TRIGGER:{trigger}"]))
  event("exam", ["DTSTART;X-A=b;TZID=CST:20270301T090000", "LOCATION:{room}"] + alarms)
}

const hall = calendar([china, exam("Hall")])
const gym = calendar([china, exam("Gym")])
const lab = calendar([chicago, exam("Lab")])
const choose_gym = "choose | 2.ics | 0 | - | * | exam"

test "a code stays the same from one version of this program to the next" {
  expect code_for(choose_gym, [hall, gym]) == "b8c4d2911b11"
  expect code_for(withdraw, [calendar([choir, stop]), calendar([change])]) == "bf56ad5bf228"
}

test "a choice's code stops fitting if any tied copy or its zone is edited" {
  (from, to) = each(
    ("LOCATION:", "LOCATION:Old "),
    ("LOCATION", "LOCATION;LANGUAGE=en"),
    ("LOCATION", "X-ROOM:1\nLOCATION"),
    ("-PT1H", "-PT2H"),
    ("T090000", "T100000"),
    ("TZOFFSETTO:", "TZNAME:CST\nTZOFFSETTO:"),
    ("TZID:CST", "TZID:Unused"),
    ("BEGIN:VCALENDAR", "BEGIN:VCALENDAR\nMETHOD:CANCEL"),
  )

  var files: List<Text> = [hall, gym, lab]
  at = each(0..3)
  files[at] = files[at].replace(from, to)
  expect not still_fits(choose_gym, [hall, gym, lab], files)
}

test "a choice's code stops fitting if a rival comes or goes, or the copies change places" {
  expect not still_fits(choose_gym, [hall, gym], [hall, gym, lab])
  expect not still_fits(choose_gym, [hall, gym, lab], [hall, gym])
  expect not still_fits(choose_gym, [hall, gym], [gym, hall])
}

test "a code doesn't fit another copy, event, revision or action" {
  files = [hall, gym]
  expect not still_fits(choose_gym, files, files, choose_gym.replace("2.ics", "1.ics"))

  (from, to, line) = each(
    ("UID:exam", "UID:test", choose_gym.replace("exam", "test")),
    ("UID:exam", "UID:exam\nSEQUENCE:1", choose_gym.replace("0", "1")),
    ("VEVENT", "VTODO", choose_gym),
  )

  expect not still_fits(choose_gym, files, files.map(file => file.replace(from, to)), line)

  tied = [calendar([change.replace("Chapel", "Library")]), calendar([change])]
  expect not still_fits(withdraw.replace("withdraw", "choose"), tied, tied, withdraw)
}

test "a code covers the default zone, if a time relies on it" {
  time = each("20270301T090000", "20270301T090000Z")
  files = ["Hall", "Gym"].map(room => {
    calendar(["X-WR-TIMEZONE:Asia/Tokyo", event("exam", ["DTSTART:{time}", "LOCATION:{room}"])])
  })

  expect still_fits(choose_gym, files, [files[0].replace("Tokyo", "Dubai"), files[1]])
    == time.ends_with("Z")
}

test "a code still fits after whatever doesn't make copies differ" {
  (from, to) = each(
    ("BEGIN:VEVENT", "\n\nBEGIN:VEVENT"),
    ("LOCATION", "DTSTAMP:1\nCREATED:2\nLAST-MODIFIED:3\nSEQUENCE:0\nlocation"),
    ("LOCATION", "LOCA\r\n TION"),
    (";X-A=b;TZID=CST", ";TZID=\"CST\";X-A=b"),
    ("TZID:CST", "TZID:CST\nX-LIC-LOCATION:Somewhere"),
    ("END:VCALENDAR", "{event("other", ["DTSTART;TZID=Tokyo:20270301T090000"])}END:VCALENDAR"),
    ("BEGIN:VCALENDAR", "BEGIN:VCALENDAR\n{fixed_zone("Tokyo", "+0900")}"),
  )

  var files: List<Text> = [hall, gym, lab]
  at = each(0..3)
  files[at] = files[at].replace(from, to)
  expect still_fits(choose_gym, [hall, gym, lab], files)
}

test "a code still fits whatever the order, and however many copies say the same" {
  swapped = gym.replace("-P1D", "?").replace("-PT1H", "-P1D").replace("?", "-PT1H")
  expect still_fits(choose_gym, [hall, gym, lab], [lab, swapped, hall])
  expect still_fits(choose_gym, [hall, gym, lab], [hall, gym, lab, each(hall, gym, lab)])
  expect still_fits(choose_gym, [hall, gym], [gym, hall], choose_gym.replace("2.ics", "1.ics"))
}

const choir = event("choir", ["DTSTART:20270503T090000Z", "RRULE:FREQ=WEEKLY"])
const change = event("choir", ["SEQUENCE:1", "RECURRENCE-ID:20270524T090000Z", "LOCATION:Chapel"])

const stop =
  event("choir", ["RECURRENCE-ID;RANGE=THISANDFUTURE:20270517T090000Z", "STATUS:CANCELLED"])

const withdraw = "withdraw | 2.ics | 1 | 20270524T090000Z | * | choir"

fn choir_with(line: Str) -> Text { choir.replace("RRULE", "{line}\nRRULE") }

test "a change's code fits just while it's reported for the same reason" {
  // The change's own calendar has an older series, except in the first of these.
  reasons: List<Text> = [
    "",
    choir_with("SEQUENCE:1\nSTATUS:CANCELLED"),
    choir_with("SEQUENCE:1\nEXDATE:20270524T090000Z"),
    choir_with("SEQUENCE:1").replace("T09", "T10"),
    choir_with("SEQUENCE:1").replace(":20270503T090000Z", ";TZID=Nowhere:20270503T090000"),
    choir_with("SEQUENCE:1") + stop,
    choir_with("SEQUENCE:1") + stop.replace("0517", "0510"),
    choir_with("SEQUENCE:1"),
  ]

  files = reasons.map(series => {
    [calendar([series]), calendar([if series.is_empty() { "" } else { choir }, change])]
  })

  before = each(0..8)
  after = each(0..8)

  // Nor does it matter if the series or the cancellation is edited in some other way.
  edited = files[after][0].replace("SEQUENCE:1", "SEQUENCE:2").replace("UID", "SUMMARY:Choir\nUID")
  line = withdraw.replace("withdraw", each("withdraw", "accept"))
  expect still_fits(line, files[before], [edited, files[after][1]]) == (before == after)
}

test "a change's code covers its rivals, and any \"this and future\" change that it replaces" {
  line = withdraw.replace("withdraw", each("withdraw", "accept"))
  older = change.replace("SEQUENCE:1", "SEQUENCE:0")
  others: List<Text> = [
    "",
    change.replace("Chapel", "Library"),
    change.replace("Chapel", "Annex"),
    older.replace("-ID", "-ID;RANGE=THISANDFUTURE"),
    older.replace("-ID", "-ID;RANGE=THISANDFUTURE").replace("Chapel", "Annex"),
  ]

  before = each(0..5)
  after = each(0..5)
  expect still_fits(
    line,
    [calendar([others[before]]), calendar([change])],
    [calendar([older]), calendar([change, others[after]])],
  ) == (before == after)
}

test "a change's code covers the moment that it replaces, but not how that's written" {
  line = withdraw.replace("090000Z", "170000")
  local = change.replace(":20270524T090000Z", ";TZID=CST:20270524T170000")
  before = [calendar([]), calendar([china, local])]
  expect still_fits(line, before, [calendar([]), calendar([change])], withdraw)
  expect not still_fits(line, before, [calendar([]), calendar([each(chicago, ""), local])])
}

test "an accepted cancellation with no start is reported again if it's edited" {
  line = "accept | 1.ics | 0 | - | * | trip"
  notice = calendar(["METHOD:CANCEL", event("trip", ["SUMMARY:Zoo"])])
  expect still_fits(line, [notice], [notice, hall])
  expect not still_fits(line, [notice], [notice.replace("Zoo", "Museum")])
}
