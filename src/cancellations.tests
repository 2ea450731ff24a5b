import ./plain_app { reading_of }
import ./samples {
  block, calendar, cancelled, chicago, china, event, fixed_zone, merged_calendar, published,
  report_on,
}

fn notice(parts: [Text]) -> Text { calendar(["METHOD:CANCEL"] + parts) }

test "a bare cancellation gets the start and the title of the newest copy that has a start" {
  concert = event("concert", ["DTSTART;TZID=CST:20270503T180000", "SUMMARY:Concert"])
  first = event("exam", ["DTSTART;TZID=CST:20270510T090000", "SUMMARY:Maths"])
  second = event("exam", [
    "SEQUENCE:1",
    "SUMMARY:Maths Paper 1",
    "DTSTART;TZID=CST:20270511T140000",
    "LOCATION:Hall",
  ])

  files = [
    calendar([chicago, concert, first]),
    notice([event("exam", ["SEQUENCE:2"])]),
    calendar([china, second]),
  ]

  added: List<Text> = ["DTSTART;TZID=CST-B:20270511T140000", "SUMMARY:Maths Paper 1"]
  exam = event("exam", ["SEQUENCE:2", cancelled] + added)
  expect published(files) == merged_calendar([chicago, fixed_zone("CST-B", "+0800"), concert, exam])
  expect report_on(files).starts_with("No conflicts to settle.")
}

test "a cancelled occurrence with no other copy starts at its RECURRENCE-ID" {
  choir = event("a", ["DTSTART:20270510T090000Z", "RRULE:FREQ=WEEKLY;COUNT=6", "SUMMARY:Choir"])
  moved = event("a", ["RECURRENCE-ID:20270524T090000Z", "DTSTART:20270525T150000Z", "SUMMARY:Late"])
  first: List<Text> = ["RECURRENCE-ID:20270517T090000Z", "SEQUENCE:1"]
  second: List<Text> = ["RECURRENCE-ID:20270524T090000Z", "SEQUENCE:1", "SUMMARY:No choir"]
  files = [calendar([choir, moved]), notice([event("a", first), event("a", second)])]
  expect published(files) == merged_calendar([
    choir,
    event("a", first + [cancelled, "DTSTART:20270517T090000Z", "SUMMARY:Choir"]),
    event("a", second + [cancelled, "DTSTART:20270525T150000Z"]),
  ])

  expect report_on(files) == "No conflicts to settle.\n"
}

test "a cancelled event whose start no file has is published as it is, and reported" {
  files = [notice([event("trip", ["SEQUENCE:1"])]), calendar([event("trip", ["SUMMARY:Trip"])])]
  expect published(files) == merged_calendar([event("trip", ["SEQUENCE:1", cancelled])])
  expect report_on(files) == """
    1 conflict to settle.

    1. The event UID trip is cancelled, but none of the files gives its start.
       Published: 1.ics:3
       Families' apps may reject an event that has no start.
       To settle it, add a file that has the event, or have the cancellation sent with a start.

    """
}

test "lines are added just to an event that's cancelled and has no start of its own" {
  kind = each("VEVENT", "VTODO", "VJOURNAL")
  status = each(cancelled, "STATUS:cancelled", "STATUS:CONFIRMED")
  other = each("LOCATION:Hall", "DTSTART:20270602")
  alarm = block("VALARM", ["DTSTART:20270101", "SUMMARY:Wake up"])
  older = block(kind, ["UID:a", `SUMMARY;LANGUAGE=en:Zoo\, again`, "DTSTART;X-A=b:20270601"])
  own: List<Text> = ["UID:a", "SEQUENCE:1", status, other]
  is_bare = kind == "VEVENT" and status != "STATUS:CONFIRMED" and other == "LOCATION:Hall"
  var lines = copy own
  if is_bare {
    lines.extend(["DTSTART;X-A=b:20270601", `SUMMARY;LANGUAGE=en:Zoo\, again`])
  }

  newer = block(kind, own + [alarm])
  expect published([calendar([older, newer])]) == merged_calendar([block(kind, lines + [alarm])])
  expect report_on([calendar([older, newer])]) == "No conflicts to settle.\n"
  expect report_on([calendar([newer])]).starts_with("1 conflict") == is_bare
}

test "a start that's made from a RECURRENCE-ID keeps all its parameters but the range" {
  range = each("", ";RANGE=THISANDFUTURE", ";range=thisandprior")
  time = each(";VALUE=DATE:20270517", ";X-A=b;TZID=CST:20270517T090000")
  id = "RECURRENCE-ID{range}{time}"
  expect published([notice([china, event("a", [id])])])
    .contains(event("a", [id.replace("range", "RANGE"), cancelled, "DTSTART{time}"]))
}

test "an added start is on the clock of its own calendar, and a guess is reported there" {
  // Each calendar defines the name in one of two ways, or not at all.
  own = calendar([each(china, chicago, ""), event("a", ["DTSTART;TZID=CST:20270510T090000"])])
  concert = event("b", ["DTSTART;TZID=CST:20270503T180000"])
  other = notice([each(china, chicago, ""), event("a", ["SEQUENCE:1"]), concert])
  is_first = each(true, false)
  files = if is_first { [own, other] } else { [other, own] }
  expect reading_of("a", published(files)) == reading_of("a", own)
  expect reading_of("b", published(files)) == reading_of("b", other)
  expect report_on(files).contains("is used at {if is_first { 1 } else { 2 }}.ics:")
    == (reading_of("a", own) is :guess(_))
}

test "an added start with no zone is reported just if its own calendar has a default" {
  tokyo = "X-WR-TIMEZONE:Asia/Tokyo"
  own = each(tokyo, "X-A:b")
  other = each("X-WR-TIMEZONE:Asia/Dubai", "X-A:b")
  reported = "1. The time at 1.ics:3 has no zone of its own, and relies on its calendar's default, Asia/Tokyo."
  files = each(
    [
      calendar([own, event("a", ["DTSTART:20270510T090000"])]),
      calendar([other, event("a", ["SEQUENCE:1", cancelled])]),
    ],
    [
      calendar([own, event("a", ["RECURRENCE-ID:20270510T090000", cancelled])]),
      calendar([other, event("a", ["DTSTART:20270510T090000Z", cancelled])]),
    ],
  )

  expect report_on(files).lines().filter(line => not line.starts_with(" "))
    == if own == tokyo {
      ["1 conflict to settle.", "", reported]
    } else {
      ["No conflicts to settle."]
    }
}

test "a start that's added to a series plays no part in matching its changes" {
  day = event("a", ["SEQUENCE:9", "DTSTART:20270312T080000Z", "RECURRENCE-ID:20270314"])
  midnight =
    event("a", ["SEQUENCE:10", "DTSTART:20270312T090000Z", "RECURRENCE-ID:20270314T000000Z"])
  files = [
    calendar([event("a", ["DTSTART:20270312", "RRULE:FREQ=DAILY"]), day, midnight]),
    notice([event("a", ["SEQUENCE:1"])]),
  ]

  series = event("a", ["SEQUENCE:1", cancelled, "DTSTART:20270312"])
  expect published(files) == merged_calendar([series, day, midnight])
  expect report_on(files).count("but its series is cancelled.") == 2
  expect published([published(files)]) == merged_calendar([series, midnight])
}
