import ./samples { calendar, event, fixed_zone, new_york, sources_of }

// `id` is what follows RECURRENCE-ID in the change.
fn slot_of(series: [Text], id: Str) -> Slot {
  entries: List<Text> = [event("a", series), event("a", ["RECURRENCE-ID{id}"])]
  input = sources_of([calendar(entries + [new_york, fixed_zone("Tokyo", "+0900")])])
  schedule = of(input.entries[0].body, input.zones) else panic("it has a start")
  written = input.entries[1].replaces else panic("it's a change")
  schedule.slot(schedule.occurrence(written, input.zones), input.zones)
}

// Mondays at 9 in the evening, which in UTC is on Tuesday. The clocks change on 14 March.
const evenings: List<Text> = [
  "DTSTART;TZID=America/New_York:20270301T210000",
  "RRULE:FREQ=WEEKLY;UNTIL=20270330T010000Z",
]

test "an occurrence is found in any zone, on either side of a clock change" {
  id = each(
    ";TZID=America/New_York:20270301T210000",
    ";TZID=America/New_York:20270329T210000",
    ":20270309T020000Z",
    ":20270316T010000Z",
    ";TZID=Tokyo:20270316T100000",
  )

  expect slot_of(evenings, id) == :scheduled
}

test "another hour or day, or a time outside the series, is absent" {
  id = each(":20270316T020000Z", ":20270317T010000Z", ":20270223T020000Z", ":20270406T010000Z")
  expect slot_of(evenings, id) == :absent
  expect slot_of(evenings, each(":20270308", ":20270308T210000")) == :absent
}

test "dates can be added and excluded" {
  expect slot_of(evenings + ["RDATE;TZID=Tokyo:20270601T090000"], ":20270601T000000Z") == :scheduled

  exclusion = each("EXDATE:20270101T000000Z,20270309T020000Z", "EXDATE;VALUE=DATE:20270308")
  expect slot_of(evenings + [exclusion], ";TZID=Tokyo:20270309T110000") == :excluded
  expect slot_of(evenings + [exclusion], ":20270316T010000Z") == :scheduled
}

test "a whole day is excluded by the series' own clock, even for an added date" {
  late = evenings + ["RDATE;TZID=America/New_York:20270310T230000"]
  id = each(";TZID=America/New_York:20270310T230000", ":20270311T040000Z")
  expect slot_of(late + ["EXDATE;VALUE=DATE:20270310"], id) == :excluded
  expect slot_of(late + ["EXDATE;VALUE=DATE:20270311"], id) == :scheduled
  expect slot_of(late + ["EXDATE;VALUE=DATE:20270310"], ":20270310") == :excluded
}

test "a day of an all-day series may be named by its midnight" {
  days: List<Text> = ["DTSTART;VALUE=DATE:20270301", "RRULE:FREQ=DAILY;UNTIL=20270302T150000Z"]
  expect slot_of(days, each(":20270303", ";TZID=Tokyo:20270303T000000")) == :scheduled
  expect slot_of(days, each(":20270304", ":20270302T090000Z")) == :absent

  // This is on 2 March in UTC, but it isn't that day's occurrence.
  evening = ";TZID=America/New_York:20270301T200000"
  expect slot_of(days + ["EXDATE;VALUE=DATE:20270302"], evening) == :absent
}

test "an occurrence in a skipped hour is found" {
  nights: List<Text> = ["DTSTART;TZID=America/New_York:20270313T023000", "RRULE:FREQ=DAILY"]
  expect slot_of(nights, each(";TZID=America/New_York:20270314T023000", ":20270314T073000Z"))
    == :scheduled
}

test "what can't be worked out isn't guessed" {
  expect slot_of(evenings + [each("RRULE:FREQ=HOURLY", "RDATE:soon")], ":20270302T030000Z")
    == :unknown_rule
  expect slot_of(evenings + [each("EXRULE:FREQ=DAILY", "EXDATE:soon")], ":20270309T020000Z")
    == :unknown_rule
  expect slot_of(evenings, ";TZID=Nowhere:20270308T210000") == :unknown_zone

  nowhere: List<Text> = ["DTSTART;TZID=Nowhere:20270301T090000", "RRULE:FREQ=DAILY"]
  expect slot_of(nowhere, ":20270302T090000Z") == :unknown_zone
  expect slot_of(nowhere, ";TZID=Nowhere:20270302T090000") == :scheduled
}
