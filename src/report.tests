import ./plain_merge { conflicts_in }
import ./samples {
  block, calendar, calendar_of, cancelled, chicago, china, event, merge_of, merged_calendar,
  published, report_on, sources_of,
}

test "identical and outdated copies aren't conflicts" {
  newer = event("a", ["SEQUENCE:1"])
  older = event("a", ["DTSTART;TZID=Nowhere:20270301T090000"])
  expect report_on([calendar([newer, older]), calendar([newer])]) == "No conflicts to settle.\n"
}

test "a tie shows how each rival differs from what's published" {
  alarm = block("VALARM", ["TRIGGER:-P1D"])
  expect report_on([
    calendar([event("a", ["SEQUENCE:2", `SUMMARY:Bach\, live`, "LOCATION:Hall"])]),
    calendar([event("a", ["SEQUENCE:2", `SUMMARY:Bach\, live`, "LOCATION:Gym"])]),
    calendar([event("a", ["SEQUENCE:2", `SUMMARY:Bach\, live`, "LOCATION:Hall", alarm])]),
  ]) == """
    1 conflict to settle.

    1. Copies of "Bach, live" (UID a) differ, but have the same revision number, 2.
       Published: 1.ics:2
       Not published: 2.ics:2
         only in 1.ics:2: LOCATION:Hall
         only in 2.ics:2: LOCATION:Gym
       Not published: 3.ics:2
         only in 3.ics:2: BEGIN:VALARM | TRIGGER:-P1D | END:VALARM
       To settle it, have the right copy sent again with a higher revision number.

    """
}

// The proofs take a copy's content as given, so this tries every property that RFC 5545 gives one.
const compared = """
  ATTACH ATTENDEE CATEGORIES CLASS COMMENT COMPLETED CONTACT DESCRIPTION DTEND DTSTART DUE DURATION
  EXDATE GEO LOCATION ORGANIZER PERCENT-COMPLETE PRIORITY RDATE RELATED-TO REQUEST-STATUS RESOURCES
  RRULE STATUS SUMMARY TRANSP URL X-ROOM
  """

test "a difference in any property is a tie, unless it only says when the copy was made" {
  for name in compared.words() {
    for other in ["{name}:2", "{name};X-A=b:1"] {
      report = report_on([calendar([event("a", ["{name}:1"]), event("a", [other])])])
      expect report.starts_with("1 conflict") and report.contains("only in 1.ics:6: {other}\n")
    }
  }

  for name in ["CREATED", "DTSTAMP", "LAST-MODIFIED"] {
    expect report_on([calendar([event("a", ["{name}:1"]), event("a", ["{name}:2"])])])
      == "No conflicts to settle.\n"
  }
}

const exam = event("exam", ["DTSTART;TZID=CST:20270301T090000"])

test "a tie that comes from a time zone says so" {
  expect report_on([calendar([china, exam]), calendar([chicago, exam])]).lines()[5..7] == [
    "     only in 1.ics:10: DTSTART;TZID=CST:20270301T090000 (CST as defined at 1.ics:2)",
    "     only in 2.ics:10: DTSTART;TZID=CST:20270301T090000 (CST as defined at 2.ics:2)",
  ]

  expect report_on([calendar([china, exam]), calendar([exam])]).lines()[6]
    == "     only in 2.ics:2: DTSTART;TZID=CST:20270301T090000 (CST with no definition)"
}

test "a zone with no definition is a conflict, once for each file" {
  others = ["b", "c"].map(uid => exam.replace("exam", uid))
  report = report_on([calendar([exam, others[0]]), calendar([others[1]])])
  expect report.lines().filter(line => not line.starts_with(" ") and not line.is_empty()) == [
    "2 conflicts to settle.",
    "1. The time zone CST is used at 1.ics:2, but that calendar doesn't define it.",
    "2. The time zone CST is used at 2.ics:2, but that calendar doesn't define it.",
  ]
}

test "a VTIMEZONE that gives no offset is reported like a missing one, and keeps its name" {
  empty = block("VTIMEZONE", ["TZID:CST", "X-LIC-LOCATION:America/Chicago"])
  files = [calendar([china, exam]), calendar([empty, exam.replace("exam", "b")])]
  expect report_on(files).lines()[..3] == [
    "1 conflict to settle.",
    "",
    "1. The time zone CST is used at 2.ics:6, but that calendar doesn't define it.",
  ]

  expect published(files).contains("UID:b\nDTSTART;TZID=CST:")
}

test "renamed zones and skipped components are only notes" {
  other = calendar([chicago, exam.replace("exam", "b"), block("VFREEBUSY", [])])
  expect report_on([calendar([china, exam]), other]) == """
    No conflicts to settle.

    Notes, which need no action:
    - More than one time zone is called CST. The one at 2.ics:2 is published as CST-B.
    - The VFREEBUSY at 2.ics:14 is left out: it's no event, to-do or journal entry.

    """
}

test "a calendar can't put terminal codes or lines of its own in the report" {
  uid = `a\nNo conflicts`
  report = report_on([calendar([event(uid, ["SUMMARY:\u{1b}[2J"]), event(uid, [])])])
  expect not report.has(0x1b) and not report.contains("\nNo conflicts")
}

const change = event("a", ["RECURRENCE-ID:20270308T090000Z"])
const cancellation = event("a", ["RECURRENCE-ID:20270308T090000Z", "STATUS:CANCELLED"])

fn series(lines: [Text]) -> Text {
  event("a", ["DTSTART:20270301T090000Z", "RRULE:FREQ=WEEKLY"] + lines)
}

fn first_conflict(entries: [Text]) -> Text? { report_on([calendar(entries)]).lines().get(2) }

fn stray_because(reason: Str) -> Text {
  "1. There's a change to the 20270308T090000Z occurrence of UID a, but {reason}."
}

test "a change is reported if the winning series has moved away from it" {
  later = series(["SEQUENCE:1"]).replace("T09", "T10")
  sent = each(change, cancellation)
  expect first_conflict([series([]), sent]) is none
  expect first_conflict([series([]), sent, later])
    == stray_because("its series has no occurrence at that time")
  expect first_conflict([sent]) == stray_because("none of the files has its series")
}

test "a time that's only midnight in UTC isn't taken for a day of an all-day series" {
  days = event("a", ["DTSTART;VALUE=DATE:20270301", "RRULE:FREQ=DAILY"])
  at_eight = event("a", ["RECURRENCE-ID;TZID=CST:20270308T080000"])
  expect first_conflict([china, days, at_eight, event("a", ["RECURRENCE-ID:20270308"])])
    == "1. There's a change to the 20270308T080000 occurrence of UID a, but its series has no occurrence at that time."
}

test "a change to a dropped occurrence is reported, unless it's cancelled too" {
  excluding = series(["EXDATE:20270308T090000Z"])
  called_off = series(["STATUS:CANCELLED"])
  expect first_conflict([excluding, change]) == stray_because("its series excludes that date")
  expect first_conflict([called_off, change]) == stray_because("its series is cancelled")
  expect first_conflict([each(excluding, called_off), cancellation]) is none
}

test "a change to all later occurrences is reported if a change to just one replaces it" {
  id = "RECURRENCE-ID;RANGE=THISANDFUTURE:20270308T090000Z"
  afternoons = event("a", [id, "SEQUENCE:1", "DTSTART:20270308T140000Z"])
  once_in_gym = event("a", ["RECURRENCE-ID:20270308T090000Z", "SEQUENCE:2", "LOCATION:Gym"])
  expect report_on([calendar([series([]), afternoons]), calendar([once_in_gym])]) == """
    1 conflict to settle.

    1. The newest change to the 20270308T090000Z occurrence of UID a replaces one that changed other occurrences too.
       Published: 2.ics:2
       Not published: 1.ics:7
       Families no longer get the change to those other occurrences.
       To settle it, have the older change withdrawn, or moved to the first of the others.

    """
}

test "a change that only an older export of its series has is published and reported" {
  newer = series(["SEQUENCE:1"])
  no_choir = cancellation.replace("UID:a", "UID:a\nDTSTART:20270308T090000Z")
  files = [calendar([series([]), no_choir]), calendar([newer])]
  expect published(files) == merged_calendar([newer, no_choir])
  expect report_on(files) == """
    1 conflict to settle.

    1. There's a change to the 20270308T090000Z occurrence of UID a, but it doesn't come with the newest revision of its series.
       Published: 1.ics:7
       Published series: 2.ics:2
       Families still get the change, though the newer series may have dropped it.
       To settle it, leave out the old export, or have the change sent again with the newer series.

    """

  // Sending it again only helps if it comes with the newer series, or has caught up with it.
  expect report_on(files + [calendar([no_choir])]) == report_on(files)
  again = each([newer, no_choir], [no_choir.replace("UID:a", "UID:a\nSEQUENCE:1"), ""])
  expect report_on(files + [calendar(again)]) == "No conflicts to settle.\n"
}

const left_over = "it doesn't come with the newest revision of its series"

// One calendar, by the revisions that it has of the series and of one change.
data Export { of_series: List<Revision>, of_change: List<Revision> }

fn Export.text(self) -> Text {
  changes = @of_change.map(number => change.replace("UID:a", "UID:a\nSEQUENCE:{number}"))
  calendar(changes + @of_series.map(number => series(["SEQUENCE:{number}"])))
}

test "a change is reported just if it only comes with older series, or is older and never with it" (
  exports: List<Export>,
  is_joined: Bool,
) {
  files = exports.map(export => export.text())
  newest = exports.flat_map(export => copy export.of_series).max() else 0
  holders = exports.filter(export => not export.of_change.is_empty())
  is_in_old_exports = holders.all(export => export.of_series.max() is some(own) and own < newest)
  is_left_over = holders.flat_map(export => copy export.of_change).max() is some(winning)
    and (is_in_old_exports
      or (winning < newest and not holders.any(export => {
        export.of_change.has(winning) and export.of_series.has(newest)
      })))

  inputs: List<Text> = if is_joined { [calendar([]) + files.join("")] } else { files }
  expect report_on(inputs).count(left_over) == if is_left_over { 1 } else { 0 }
}

// Returns what's said of the 8 March occurrence, in conflicts and in notes.
fn findings_on(files: [Text]) -> List<Text> {
  report_on(files).lines().filter(line => line.contains("20270308T090000Z")).map(line => copy line)
}

test "a leftover change is listed once, even if its series' rule can't be followed" {
  sent = each(change, cancellation)
  old_export = calendar([series([]), sent])
  newer = series(["SEQUENCE:1"])
  unknown = each(newer.replace("WEEKLY", "HOURLY"), event("a", ["SEQUENCE:1"]))
  expect findings_on([old_export, calendar([unknown])]) == [stray_because(left_over)]
  expect findings_on([old_export, calendar([newer.replace("T09", "T10")])])
    == [stray_because("its series has no occurrence at that time")]

  dropping = series(["SEQUENCE:1", each("STATUS:CANCELLED", "EXDATE:20270308T090000Z")])
  found = findings_on([old_export, calendar([dropping])])
  expect found.size == if sent == cancellation { 0 } else { 1 }
  expect not found.any(line => line.contains(left_over))
}

const stop_id = "RECURRENCE-ID;RANGE=THISANDFUTURE:20270301T090000Z"
const stop = event("a", [stop_id, "DTSTART:20270301T090000Z", "STATUS:CANCELLED"])

test "a change after a cancellation of all later occurrences is published and reported" {
  files = [calendar([series([]), change]), calendar([stop])]
  expect published(files) == merged_calendar([series([]), stop, change])
  expect report_on(files) == """
    1 conflict to settle.

    1. There's a change to the 20270308T090000Z occurrence of UID a, but its series is cancelled from an earlier occurrence on.
       Published: 1.ics:7
       Published cancellation: 2.ics:2
       Families' apps may show that occurrence as going ahead.
       To settle it, have the change cancelled or withdrawn, or have the cancellation corrected.

    """
}

type Week = Int where 0 <= it <= 2
type Revision = Int where 0 <= it <= 2

// THISANDPRIOR is from RFC 2445, which older programs still follow.
table Reach  | parameter: Str         | weeks_before: Int | weeks_after: Int {
  one        | ""                     | 0                 | 0
  later      | ";RANGE=THISANDFUTURE" | 0                 | 9
  lower_case | ";range=thisandfuture" | 0                 | 9
  earlier    | ";RANGE=THISANDPRIOR"  | 9                 | 0
}

data DraftChange { week: Week, reach: Reach, revision: Revision, is_id_in_utc: Bool }

fn DraftChange.changes(self, week: Int) -> Bool {
  @week - @reach.weeks_before <= week <= @week + @reach.weeks_after
}

fn DraftChange.text(self, stamp: Int) -> Text {
  day = 15 + 7 * @week
  time = if @is_id_in_utc { ":202703{day}T090000Z" } else { ";TZID=CST:202703{day}T170000" }
  event("a", ["RECURRENCE-ID{@reach.parameter}{time}", "SEQUENCE:{@revision}", "DTSTAMP:{stamp}"])
}

test "an older change is reported just if some week that it changed is no longer covered" (
  drafts: List<DraftChange>,
) {
  files = List.filled_by(drafts.size, at => calendar([china, drafts[at].text(at)]))
  merged = merge_of(files + [calendar([series([])])])
  output = calendar_of(merged)
  report = Report(merged).text()
  var winners = List<DraftChange>()
  for at, draft in drafts {
    if output.contains("DTSTAMP:{at}\n") { winners.push(draft) }
  }

  for at, draft in drafts {
    kept = winners.first_where(each => each.week == draft.week) else panic("its week has one")
    is_named = report.contains("Not published: {at + 1}.ics:")
    is_covered = [-1, 0, 1, 2, 3].all(week => kept.changes(week) or not draft.changes(week))
    expect is_covered or is_named
    if kept.revision > draft.revision and is_covered { expect not is_named }
  }
}

const stopped = "its series is cancelled from an earlier occurrence on"

test "a change is reported just if it goes ahead in a week that a published cancellation ends" (
  drafts: List<(DraftChange, Bool)>,
  is_followed: Bool,
) {
  var files = List<Text>()
  for at, (draft, is_cancelled) in drafts {
    files.push(calendar([china, draft.text(at), if is_cancelled { "METHOD:CANCEL" } else { "" }]))
  }

  head = series([]).replace("WEEKLY", if is_followed { "WEEKLY" } else { "HOURLY" })
  merged = merge_of(files + [calendar([head])])
  output = calendar_of(merged)
  winners = List.filled_by(drafts.size, at => at).filter(at => output.contains("STAMP:{at}\n"))
  stops = winners.filter(at => drafts[at].1 and drafts[at].0.changes(drafts[at].0.week + 1))
  first = stops.min_by(at => drafts[at].0.week)
  var expected = List<List<Text>>()
  for at in winners.sorted_by(each => drafts[each].0.week) {
    if first is some(from) and drafts[from].0.week < drafts[at].0.week and not drafts[at].1 {
      expected.push(["Published: {at + 1}.ics:10", "Published cancellation: {from + 1}.ics:10"])
    }
  }

  reported = conflicts_in(Report(merged).text()).filter(conflict => conflict[0].contains(stopped))
  expect reported.map(conflict => copy conflict[1..]) == expected
}

test "a change after a cancellation is listed once, and for the first reason that applies" {
  old_export = calendar([series([]), change])
  newer = series(["SEQUENCE:1"])
  fitting = each(newer, newer.replace("WEEKLY", "HOURLY"), event("a", ["SEQUENCE:1"]))
  expect findings_on([old_export, calendar([fitting, stop])]) == [stray_because(stopped)]
  expect findings_on([old_export, calendar([newer.replace("WEEKLY", "MONTHLY"), stop])])
    == [stray_because("its series has no occurrence at that time")]

  // With no series, the cancellation is a conflict too, and comes first.
  expect findings_on([calendar([change, stop])])
    == [stray_because("none of the files has its series").replace("1. ", "2. ")]
  expect findings_on([calendar([series([]), cancellation]), calendar([fitting, stop])])
    == [stray_because(left_over)]
}

test "a change that can't be checked is never passed over in silence" {
  unfollowed = china.replace("END:STANDARD", "RRULE:FREQ=YEARLY;BYYEARDAY=1\nEND:STANDARD")
  zone = each(block("VTIMEZONE", ["TZID:CST"]), unfollowed)
  expect first_conflict([zone, exam.replace("exam", "a"), change]) == stray_because(
    "a time zone that's missing or can't be followed hides which occurrence it replaces"
  )

  unknown = each(series([]).replace("WEEKLY", "HOURLY"), event("a", []))
  expect report_on([calendar([change, unknown])]) == """
    No conflicts to settle.

    Notes, which need no action:
    - The change to the 20270308T090000Z occurrence of UID a at 1.ics:2 is published unchecked, because its series' dates couldn't be worked out.

    """
}

test "a time that relies on its calendar's default zone is reported" {
  tokyo = "X-WR-TIMEZONE:Asia/Tokyo"
  floating = event("a", ["DTSTART:20270301T090000"])
  expect first_conflict([tokyo, floating])
    == "1. The time at 1.ics:3 has no zone of its own, and relies on its calendar's default, Asia/Tokyo."
  expect first_conflict([floating]) is none
  expect first_conflict([tokyo, event("a", [each("DTSTART:20270301", "DTSTART:20270301T090000Z")])])
    is none
  expect report_on([calendar([floating]), calendar([tokyo, floating])])
    .contains("only in 2.ics:3: X-WR-TIMEZONE:Asia/Tokyo")
}

test "a to-do's deadline that relies on its calendar's default zone is reported" {
  essay = block("VTODO", ["UID:essay", "DUE:20270301T090000"])
  expect first_conflict(["X-WR-TIMEZONE:Asia/Tokyo", essay])
    == "1. The time at 1.ics:3 has no zone of its own, and relies on its calendar's default, Asia/Tokyo."
}

test "the default zone is reported and compared just if one of an entry's times has no zone" {
  // These are the properties that RFC 5545 allows a local time, apart from RECURRENCE-ID. That one
  // only points into a series.
  name = each("DTSTART", "DTEND", "DUE", "RDATE", "EXDATE")
  value = each("20270301T090000", "20270301T090000Z", "20270301")
  others = if name is "RDATE" | "EXDATE" { each("", "20270201T090000Z,") } else { "" }
  entry = block(each("VEVENT", "VTODO"), ["UID:a", "{name}:{others}{value}"])
  tokyo = calendar(["X-WR-TIMEZONE:Asia/Tokyo", entry])
  is_local = value == "20270301T090000"
  expect report_on([tokyo]).contains("relies on its calendar's default") == is_local
  expect report_on([tokyo, tokyo.replace("Tokyo", "Dubai")]).contains("Not published") == is_local
}
