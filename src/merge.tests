import ./samples { block, calendar, event, fixed_zone, merged_calendar, new_york, sources_of }

fn published(files: [Text]) -> Text { merge(sources_of(files)).calendar(none).replace("\r", "") }

fn rival_count(files: [Text]) -> Int {
  merge(sources_of(files)).chosen.sum(each => each.rivals.size)
}

fn alarm(trigger: Str) -> Text { block("VALARM", ["TRIGGER:{trigger}"]) }

test "the newest revision is published whole, with its own alarms and no others" {
  older = event("a", ["SEQUENCE:9", "LOCATION:Gym", alarm("-P1D")])
  newer = event("a", ["SEQUENCE:10", alarm("-PT1H"), alarm("-PT5M")])
  expect published([calendar([older]), calendar([newer])]) == merged_calendar([newer])
  expect published([calendar([newer, older])]) == merged_calendar([newer])
}

test "identifiers are matched exactly, and a to-do isn't a copy of an event" {
  entries: List<Text> = [event("a", []), event("A", []), block("VTODO", ["UID:a"])]
  expect published([calendar(entries)]) == merged_calendar(entries)
}

test "exceptions follow their series by date, each in its newest revision" {
  series = event("a", ["SEQUENCE:5", "DTSTART:20270301", "RRULE:FREQ=DAILY"])
  second = event("a", ["RECURRENCE-ID:20270302", "SEQUENCE:1"])
  third = event("a", ["RECURRENCE-ID;VALUE=DATE:20270303", "SEQUENCE:7"])
  stale = event("a", ["RECURRENCE-ID:20270303", "SEQUENCE:6"])
  expect published([calendar([stale, event("b", []), second]), calendar([third, series])])
    == merged_calendar([series, second, third, event("b", [])])
}

test "a copy is a rival only if it says something else" {
  first = calendar([event("a", ["SUMMARY:x", "DTSTAMP:20270101T000000Z"])])
  expect rival_count([first, calendar([event("a", ["SEQUENCE:0", "SUMMARY:x"])])]) == 0
  expect rival_count([first, calendar([event("a", ["SUMMARY:x", alarm("-P1D")])])]) == 1
  expect rival_count([
    calendar([event("a", ["RECURRENCE-ID:20270302"])]),
    calendar([event("a", ["RECURRENCE-ID;RANGE=THISANDFUTURE:20270302"])]),
  ]) == 1
}

test "copies that read the same are rivals if their zones differ" {
  exam = event("a", ["DTSTART;TZID=CST:20270301T090000"])
  china = fixed_zone("CST", "+0800")
  files = [calendar([china, exam]), calendar([fixed_zone("CST", "-0600"), exam])]
  expect rival_count(files) == 1
  expect published(files) == merged_calendar([china, exam])
}

test "the calendar has the title that it's given, and none of its sources' headers" {
  merged = merge(sources_of([calendar(["X-WR-CALNAME:Music", "METHOD:PUBLISH"])]))
  expect merged.calendar("Term 2, all").replace("\r", "")
    == merged_calendar([`NAME:Term 2\, all`, `X-WR-CALNAME:Term 2\, all`])
}

fn weekly(zone: Str) -> Text {
  event("a", ["DTSTART;TZID={zone}:20270301T090000", "RRULE:FREQ=WEEKLY"])
}

test "an occurrence written in UTC and in local time is the same one" {
  series = weekly("America/New_York")
  local = event("a", ["RECURRENCE-ID;TZID=America/New_York:20270315T090000", "SEQUENCE:1"])
  in_utc = event("a", ["RECURRENCE-ID:20270315T130000Z", "SEQUENCE:2"])
  expect published([calendar([new_york, series, local]), calendar([in_utc])])
    == merged_calendar([new_york, series, in_utc])
  expect published([calendar([new_york, local, in_utc])]) == merged_calendar([in_utc])
  expect rival_count([
    calendar([new_york, series, local, in_utc.replace("SEQUENCE:2", "SEQUENCE:1")]),
  ]) == 0
}

// An exception that moves an occurrence to 15:00 on 9 March.
fn moved(id: Str, zone: Str) -> Text {
  event("a", ["RECURRENCE-ID;TZID={id}", "DTSTART;TZID={zone}:20270309T150000"])
}

test "an exception follows its series' zone, but its new time stays in its own" {
  expect published([
    calendar([fixed_zone("Almaty", "+0600"), moved("Almaty:20270308T090000", "Almaty")]),
    calendar([fixed_zone("Almaty", "+0500"), weekly("Almaty")]),
  ])
    == merged_calendar([
      fixed_zone("Almaty", "+0600"),
      fixed_zone("Almaty-2", "+0500"),
      weekly("Almaty-2"),
      moved("Almaty-2:20270308T090000", "Almaty"),
    ])
}

test "an exception keeps its own zone if only that puts it on a date of the series" {
  expect published([
    calendar([fixed_zone("CST", "+0800"), weekly("CST")]),
    calendar([fixed_zone("CST", "-0600"), moved("CST:20270307T190000", "CST")]),
  ])
    == merged_calendar([
      fixed_zone("CST", "+0800"),
      fixed_zone("CST-2", "-0600"),
      weekly("CST"),
      moved("CST-2:20270307T190000", "CST-2"),
    ])
}
