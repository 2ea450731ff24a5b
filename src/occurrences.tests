import ./plain_merge { conflicts_in }
import ./samples {
  calendar, chicago, china, event, fixed_zone, merged_calendar, new_york, open_count, published,
  report_on, rival_count,
}

fn weekly(zone: Str) -> Text {
  event("a", ["DTSTART;TZID={zone}:20270301T090000", "RRULE:FREQ=WEEKLY"])
}

test "an occurrence written in UTC and in local time is the same one" {
  series = weekly("America/New_York")
  local = event("a", ["RECURRENCE-ID;TZID=America/New_York:20270315T090000", "SEQUENCE:1"])
  in_utc = event("a", ["RECURRENCE-ID:20270315T130000Z", "SEQUENCE:2"])
  expect published([calendar([new_york, series, local]), calendar([in_utc])])
    == merged_calendar([new_york, series, in_utc])
  expect published([calendar([new_york, local, in_utc])]) == merged_calendar([in_utc])
  expect rival_count([
    calendar([new_york, series, local, in_utc.replace("SEQUENCE:2", "SEQUENCE:1")]),
  ]) == 0
}

// A change that moves an occurrence to 15:00 on 9 March.
fn moved(id: Str, zone: Str) -> Text {
  event("a", ["RECURRENCE-ID;TZID={id}", "DTSTART;TZID={zone}:20270309T150000"])
}

test "a change follows its series' zone, but its new time stays in its own" {
  expect published([
    calendar([fixed_zone("Almaty", "+0600"), moved("Almaty:20270308T090000", "Almaty")]),
    calendar([fixed_zone("Almaty", "+0500"), weekly("Almaty")]),
  ])
    == merged_calendar([
      fixed_zone("Almaty", "+0600"),
      fixed_zone("Almaty-B", "+0500"),
      weekly("Almaty-B"),
      moved("Almaty-B:20270308T090000", "Almaty"),
    ])
}

test "a change follows its series' zone, in whatever case it names it" {
  expect published([
    calendar([fixed_zone("Almaty", "+0500"), weekly("Almaty")]),
    calendar([fixed_zone("ALMATY", "+0600"), moved("ALMATY:20270308T090000", "ALMATY")]),
  ]).contains(moved("Almaty:20270308T090000", "ALMATY-B"))
}

test "a change keeps its own zone if only that puts it on a date of the series" {
  expect published([
    calendar([china, weekly("CST")]),
    calendar([chicago, moved("CST:20270307T190000", "CST")]),
  ])
    == merged_calendar([
      china,
      fixed_zone("CST-B", "-0600"),
      weekly("CST"),
      moved("CST-B:20270307T190000", "CST-B"),
    ])
}

test "a change keeps its own zone if both put it on a date of the series" {
  twice = event("a", ["DTSTART;TZID=CST:20270301T090000", "RDATE:20270301T150000Z"])
  change = event("a", ["RECURRENCE-ID;TZID=CST:20270301T090000"])
  expect published([calendar([china, twice]), calendar([chicago, change])])
    == merged_calendar([china, fixed_zone("CST-B", "-0600"), twice, change.replace("CST", "CST-B")])
}

test "a change keeps its own zone if any line of the series can't be followed" {
  line = each("EXRULE:FREQ=YEARLY", "EXDATE:soon", "RDATE;TZID=Nowhere:20270308T090000")
  change = moved("CST:20270308T090000", "CST")
  expect published([
    calendar([china, weekly("CST").replace("RRULE", "{line}\nRRULE")]),
    calendar([chicago, change]),
  ]).contains(change.replace("CST", "CST-B"))
}

test "a change follows its series' zone if one is undefined, or both give the same moment" {
  (theirs, own) = each(
    (china, ""),
    ("", china.replace("CST", "cst")),
    (china, china.replace("1970", "1980").replace("CST", "cst")),
    (unfollowed(china), unfollowed(china).replace("CST", "cst")),
  )

  series = weekly("CST").replace("WEEKLY", each("WEEKLY", "HOURLY"))
  change = event("a", ["RECURRENCE-ID;TZID=cst:20270308T090000"])
  expect published([calendar([theirs, series]), calendar([own, change])])
    .ends_with("{series}{change.replace("cst", "CST")}END:VCALENDAR\n")
}

test "a notice cancels the sitting that it means, unless there's surely none then" {
  start = "DTSTART;TZID=CST:20270503T090000"
  oral = event("oral", [start, "RRULE:FREQ=DAILY;BYHOUR=9,14", "SUMMARY:Oral exam"])
  viva = event("viva", [start, "RDATE;TZID=CST:20270510T190000,20270511T090000", "SUMMARY:Viva"])
  lab = event("lab", [start, "RRULE:FREQ=WEEKLY", "SUMMARY:Lab"])
  files = [
    calendar([china, oral, viva, lab]),
    calendar([
      "METHOD:CANCEL",
      chicago,
      event("oral", ["SEQUENCE:1", "RECURRENCE-ID;TZID=CST:20270510T190000"]),
      event("viva", ["SEQUENCE:1", "RECURRENCE-ID;TZID=CST:20270510T190000"]),
      event("lab", ["SEQUENCE:1", "RECURRENCE-ID;TZID=CST:20270510T090000"]),
    ]),
  ]

  expect published(files) == merged_calendar([
    china,
    fixed_zone("CST-B", "-0600"),
    oral,
    called_off("oral", "CST-B:20270510T190000", "Oral exam"),
    viva,
    called_off("viva", "CST-B:20270510T190000", "Viva"),
    lab,
    called_off("lab", "CST:20270510T090000", "Lab"),
  ])

  expect open_count(files) == 0
}

fn called_off(uid: Str, id: Str, title: Str) -> Text {
  own: List<Text> = ["SEQUENCE:1", "RECURRENCE-ID;TZID={id}", "STATUS:CANCELLED"]
  event(uid, own + ["DTSTART;TZID={id}", "SUMMARY:{title}"])
}

// Such a zone is defined, but its clock can't be followed.
fn unfollowed(zone: Str) -> Text {
  zone.replace("END:STANDARD", "RRULE:FREQ=YEARLY;BYYEARDAY=1\nEND:STANDARD")
}

test "a change that may be to a sitting is published just as if its zone had another name" {
  dates = each(
    "RRULE:FREQ=DAILY",
    "RRULE:FREQ=DAILY;BYHOUR=9,14",
    "RRULE:FREQ=YEARLY;BYWEEKNO=18,19;BYDAY=MO,TU",
    "RDATE;TZID=CST:20270510T190000,20270511T090000",
    "RDATE;TZID=CST:20270510T090000,20270510T230000",
  )

  others = each(
    "",
    "EXDATE;TZID=CST:20270511T090000",
    "EXDATE;VALUE=DATE:20270511",
    "EXRULE:FREQ=WEEKLY;BYDAY=SA,SU",
  )

  central = fixed_zone("Central", "-0600")
  (theirs, own) = each((china, central), (unfollowed(china), central), (china, unfollowed(central)))
  series = calendar([theirs, event("a", ["DTSTART;TZID=CST:20270503T090000", dates, others])])
  id = "RECURRENCE-ID;TZID=Central:20270510T{each("09", "19")}0000"
  change = calendar([own, event("a", [id, each("STATUS:CANCELLED", "LOCATION:Gym")])])

  apart = report_on([series, change])
  if apart.contains("its series has no occurrence at that time") { return }

  clashing = [series, change.replace("Central", "CST")]
  expect published(clashing) == published([series, change]).replace("Central", "CST-B")
  expect conflicts_in(report_on(clashing)) == conflicts_in(apart)
}
