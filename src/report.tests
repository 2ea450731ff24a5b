import ./samples { block, calendar, chicago, china, event, first_conflict, published, report_on }

test "identical and outdated copies aren't conflicts" {
  newer = event("a", ["SEQUENCE:1"])
  older = event("a", ["DTSTART;TZID=Nowhere:20270301T090000"])
  expect report_on([calendar([newer, older]), calendar([newer])]) == "No conflicts to settle.\n"
}

test "a tie shows how each rival differs from what's published" {
  alarm = block("VALARM", ["TRIGGER:-P1D"])
  expect report_on([
    calendar([event("a", ["SEQUENCE:2", `SUMMARY:Bach\, live`, "LOCATION:Hall"])]),
    calendar([event("a", ["SEQUENCE:2", `SUMMARY:Bach\, live`, "LOCATION:Gym"])]),
    calendar([event("a", ["SEQUENCE:2", `SUMMARY:Bach\, live`, "LOCATION:Hall", alarm])]),
  ]) == """
    1 conflict to settle.

    1. Copies of "Bach, live" (UID a) differ, but have the same revision number, 2.
       Published: 1.ics:2
       Not published: 2.ics:2
         only in 1.ics:2: LOCATION:Hall
         only in 2.ics:2: LOCATION:Gym
       Not published: 3.ics:2
         only in 3.ics:2: BEGIN:VALARM | TRIGGER:-P1D | END:VALARM
       To settle it, have the right copy sent again with a higher revision number.

    """
}

// The proofs take a copy's content as given, so this tries every property that RFC 5545 gives one.
const compared = """
  ATTACH ATTENDEE CATEGORIES CLASS COMMENT COMPLETED CONTACT DESCRIPTION DTEND DTSTART DUE DURATION
  EXDATE GEO LOCATION ORGANIZER PERCENT-COMPLETE PRIORITY RDATE RELATED-TO REQUEST-STATUS RESOURCES
  RRULE STATUS SUMMARY TRANSP URL X-ROOM
  """

test "a difference in any property is a tie, unless it only says when the copy was made" {
  for name in compared.words() {
    for other in ["{name}:2", "{name};X-A=b:1"] {
      report = report_on([calendar([event("a", ["{name}:1"]), event("a", [other])])])
      expect report.starts_with("1 conflict") and report.contains("only in 1.ics:6: {other}\n")
    }
  }

  for name in ["CREATED", "DTSTAMP", "LAST-MODIFIED"] {
    expect report_on([calendar([event("a", ["{name}:1"]), event("a", ["{name}:2"])])])
      == "No conflicts to settle.\n"
  }
}

const exam = event("exam", ["DTSTART;TZID=CST:20270301T090000"])

test "a tie that comes from a time zone says so" {
  expect report_on([calendar([china, exam]), calendar([chicago, exam])]).lines()[5..7] == [
    "     only in 1.ics:10: DTSTART;TZID=CST:20270301T090000 (CST as defined at 1.ics:2)",
    "     only in 2.ics:10: DTSTART;TZID=CST:20270301T090000 (CST as defined at 2.ics:2)",
  ]

  expect report_on([calendar([china, exam]), calendar([exam])]).lines()[6]
    == "     only in 2.ics:2: DTSTART;TZID=CST:20270301T090000 (CST with no definition)"
}

test "a zone with no definition is a conflict, once for each file" {
  others = ["b", "c"].map(uid => exam.replace("exam", uid))
  report = report_on([calendar([exam, others[0]]), calendar([others[1]])])
  expect report.lines().filter(line => not line.starts_with(" ") and not line.is_empty()) == [
    "2 conflicts to settle.",
    "1. The time zone CST is used at 1.ics:2, but that calendar doesn't define it.",
    "2. The time zone CST is used at 2.ics:2, but that calendar doesn't define it.",
  ]
}

test "a VTIMEZONE that gives no offset is reported like a missing one, and keeps its name" {
  empty = block("VTIMEZONE", ["TZID:CST", "X-LIC-LOCATION:America/Chicago"])
  files = [calendar([china, exam]), calendar([empty, exam.replace("exam", "b")])]
  expect report_on(files).lines()[..3] == [
    "1 conflict to settle.",
    "",
    "1. The time zone CST is used at 2.ics:6, but that calendar doesn't define it.",
  ]

  expect published(files).contains("UID:b\nDTSTART;TZID=CST:")
}

test "renamed zones and skipped components are only notes" {
  other = calendar([chicago, exam.replace("exam", "b"), block("VFREEBUSY", [])])
  expect report_on([calendar([china, exam]), other]) == """
    No conflicts to settle.

    Notes, which need no action:
    - More than one time zone is called CST. The one at 2.ics:2 is published as CST-B.
    - The VFREEBUSY at 2.ics:14 is left out: it's no event, to-do or journal entry.

    """
}

test "a calendar can't put terminal codes or lines of its own in the report" {
  uid = `a\nNo conflicts`
  report = report_on([calendar([event(uid, ["SUMMARY:\u{1b}[2J"]), event(uid, [])])])
  expect not report.has(0x1b) and not report.contains("\nNo conflicts")
}

test "a time that relies on its calendar's default zone is reported" {
  tokyo = "X-WR-TIMEZONE:Asia/Tokyo"
  floating = event("a", ["DTSTART:20270301T090000"])
  expect first_conflict([tokyo, floating])
    == "1. The time at 1.ics:3 has no zone of its own, and relies on its calendar's default, Asia/Tokyo."
  expect first_conflict([floating]) is none
  expect first_conflict([tokyo, event("a", [each("DTSTART:20270301", "DTSTART:20270301T090000Z")])])
    is none
  expect report_on([calendar([floating]), calendar([tokyo, floating])])
    .contains("only in 2.ics:3: X-WR-TIMEZONE:Asia/Tokyo")
}

test "a to-do's deadline that relies on its calendar's default zone is reported" {
  essay = block("VTODO", ["UID:essay", "DUE:20270301T090000"])
  expect first_conflict(["X-WR-TIMEZONE:Asia/Tokyo", essay])
    == "1. The time at 1.ics:3 has no zone of its own, and relies on its calendar's default, Asia/Tokyo."
}

test "the default zone is reported and compared just if one of an entry's times has no zone" {
  // These are the properties that RFC 5545 allows a local time, apart from RECURRENCE-ID. That one
  // only points into a series.
  name = each("DTSTART", "DTEND", "DUE", "RDATE", "EXDATE")
  value = each("20270301T090000", "20270301T090000Z", "20270301")
  others = if name is "RDATE" | "EXDATE" { each("", "20270201T090000Z,") } else { "" }
  entry = block(each("VEVENT", "VTODO"), ["UID:a", "{name}:{others}{value}"])
  tokyo = calendar(["X-WR-TIMEZONE:Asia/Tokyo", entry])
  is_local = value == "20270301T090000"
  expect report_on([tokyo]).contains("relies on its calendar's default") == is_local
  expect report_on([tokyo, tokyo.replace("Tokyo", "Dubai")]).contains("Not published") == is_local
}
