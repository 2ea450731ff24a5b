import ./merge
import ./report { Report }
import ./samples { block, calendar, event, fixed_zone, merged_calendar, sources_of }

fn published(files: [Text]) -> Text {
  merge.merge(sources_of(files)).calendar(none).replace("\r", "")
}

fn report_on(files: [Text]) -> Text { Report(merge.merge(sources_of(files))).text() }

fn notice(parts: [Text]) -> Text { calendar(["METHOD:CANCEL"] + parts) }

const cancelled = "STATUS:CANCELLED"
const china = fixed_zone("CST", "+0800")
const chicago = fixed_zone("CST", "-0600")

test "a bare cancellation gets the start and the title of the newest copy that has a start" {
  concert = event("concert", ["DTSTART;TZID=CST:20270503T180000", "SUMMARY:Concert"])
  first = event("exam", ["DTSTART;TZID=CST:20270510T090000", "SUMMARY:Maths"])
  second = event("exam", [
    "SEQUENCE:1",
    "SUMMARY:Maths Paper 1",
    "DTSTART;TZID=CST:20270511T140000",
    "LOCATION:Hall",
  ])

  files = [
    calendar([chicago, concert, first]),
    notice([event("exam", ["SEQUENCE:2"])]),
    calendar([china, second]),
  ]

  added: List<Text> = ["DTSTART;TZID=CST-B:20270511T140000", "SUMMARY:Maths Paper 1"]
  exam = event("exam", ["SEQUENCE:2", cancelled] + added)
  expect published(files) == merged_calendar([chicago, fixed_zone("CST-B", "+0800"), concert, exam])
  expect report_on(files).starts_with("No conflicts to settle.")
}

test "a cancelled occurrence with no other copy starts at its RECURRENCE-ID" {
  choir = event("a", ["DTSTART:20270510T090000Z", "RRULE:FREQ=WEEKLY;COUNT=6", "SUMMARY:Choir"])
  moved = event("a", ["RECURRENCE-ID:20270524T090000Z", "DTSTART:20270525T150000Z", "SUMMARY:Late"])
  first: List<Text> = ["RECURRENCE-ID:20270517T090000Z", "SEQUENCE:1"]
  second: List<Text> = ["RECURRENCE-ID:20270524T090000Z", "SEQUENCE:1", "SUMMARY:No choir"]
  files = [calendar([choir, moved]), notice([event("a", first), event("a", second)])]
  expect published(files) == merged_calendar([
    choir,
    event("a", first + [cancelled, "DTSTART:20270517T090000Z", "SUMMARY:Choir"]),
    event("a", second + [cancelled, "DTSTART:20270525T150000Z"]),
  ])

  expect report_on(files) == "No conflicts to settle.\n"
}

test "a cancelled event whose start no file has is published as it is, and reported" {
  files = [notice([event("trip", ["SEQUENCE:1"])]), calendar([event("trip", ["SUMMARY:Trip"])])]
  expect published(files) == merged_calendar([event("trip", ["SEQUENCE:1", cancelled])])
  expect report_on(files) == """
    1 conflict to settle.

    1. The event UID trip is cancelled, but none of the files gives its start.
       Published: 1.ics:3
       Families' apps may reject an event that has no start.
       To settle it, add a file that has the event, or have the cancellation sent with a start.

    """
}
