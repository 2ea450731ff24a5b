import ./samples { block, calendar, event, fixed_zone, merged_calendar, sources_of }

fn published(files: [Text]) -> Text { merge(sources_of(files)).calendar(none).replace("\r", "") }

fn rival_count(files: [Text]) -> Int {
  merge(sources_of(files)).chosen.sum(each => each.rivals.size)
}

fn alarm(trigger: Str) -> Text { block("VALARM", ["TRIGGER:{trigger}"]) }

test "the newest revision is published whole, with its own alarms and no others" {
  older = event("a", ["SEQUENCE:9", "LOCATION:Gym", alarm("-P1D")])
  newer = event("a", ["SEQUENCE:10", alarm("-PT1H"), alarm("-PT5M")])
  expect published([calendar([older]), calendar([newer])]) == merged_calendar([newer])
  expect published([calendar([newer, older])]) == merged_calendar([newer])
}

test "identifiers are matched exactly, and a to-do isn't a copy of an event" {
  entries: List<Text> = [event("a", []), event("A", []), block("VTODO", ["UID:a"])]
  expect published([calendar(entries)]) == merged_calendar(entries)
}

test "exceptions follow their series by date, each in its newest revision" {
  series = event("a", ["SEQUENCE:5", "DTSTART:20270301", "RRULE:FREQ=DAILY"])
  second = event("a", ["RECURRENCE-ID:20270302", "SEQUENCE:1"])
  third = event("a", ["RECURRENCE-ID;VALUE=DATE:20270303", "SEQUENCE:7"])
  stale = event("a", ["RECURRENCE-ID:20270303", "SEQUENCE:6"])
  expect published([calendar([stale, event("b", []), second]), calendar([third, series])])
    == merged_calendar([series, second, third, event("b", [])])
}

test "a copy is a rival only if it says something else" {
  first = calendar([event("a", ["SUMMARY:x", "DTSTAMP:20270101T000000Z"])])
  expect rival_count([first, calendar([event("a", ["SEQUENCE:0", "SUMMARY:x"])])]) == 0
  expect rival_count([first, calendar([event("a", ["SUMMARY:x", alarm("-P1D")])])]) == 1
  expect rival_count([
    calendar([event("a", ["RECURRENCE-ID:20270302"])]),
    calendar([event("a", ["RECURRENCE-ID;RANGE=THISANDFUTURE:20270302"])]),
  ]) == 1
}

test "copies that read the same are rivals if their zones differ" {
  exam = event("a", ["DTSTART;TZID=CST:20270301T090000"])
  china = fixed_zone("CST", "+0800")
  files = [calendar([china, exam]), calendar([fixed_zone("CST", "-0600"), exam])]
  expect rival_count(files) == 1
  expect published(files) == merged_calendar([china, exam])
}

test "the calendar has the title that it's given, and none of its sources' headers" {
  merged = merge(sources_of([calendar(["X-WR-CALNAME:Music", "METHOD:PUBLISH"])]))
  expect merged.calendar("Term 2, all").replace("\r", "")
    == merged_calendar([`NAME:Term 2\, all`, `X-WR-CALNAME:Term 2\, all`])
}
