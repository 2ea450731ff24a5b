import ./plain_merge { conflicts_in }
import ./report { Report }
import ./samples {
  block, calendar, calendar_of, china, event, first_conflict, merge_of, merged_calendar, published,
  report_on,
}

const change = event("a", ["RECURRENCE-ID:20270308T090000Z"])
const cancellation = event("a", ["RECURRENCE-ID:20270308T090000Z", "STATUS:CANCELLED"])

fn series(lines: [Text]) -> Text {
  event("a", ["DTSTART:20270301T090000Z", "RRULE:FREQ=WEEKLY"] + lines)
}

fn misfit_because(reason: Str) -> Text {
  "1. There's a change to the 20270308T090000Z occurrence of UID a, but {reason}."
}

test "a change is reported if the winning series has moved away from it" {
  later = series(["SEQUENCE:1"]).replace("T09", "T10")
  sent = each(change, cancellation)
  expect first_conflict([series([]), sent]) is none
  expect first_conflict([series([]), sent, later])
    == misfit_because("its series has no occurrence at that time")
  expect first_conflict([sent]) == misfit_because("none of the files has its series")
}

test "a time that's only midnight in UTC isn't taken for a day of an all-day series" {
  days = event("a", ["DTSTART;VALUE=DATE:20270301", "RRULE:FREQ=DAILY"])
  at_eight = event("a", ["RECURRENCE-ID;TZID=CST:20270308T080000"])
  expect first_conflict([china, days, at_eight, event("a", ["RECURRENCE-ID:20270308"])])
    == "1. There's a change to the 20270308T080000 occurrence of UID a, but its series has no occurrence at that time."
}

test "a change to a dropped occurrence is reported, unless it's cancelled too" {
  excluding = series(["EXDATE:20270308T090000Z"])
  called_off = series(["STATUS:CANCELLED"])
  expect first_conflict([excluding, change]) == misfit_because("its series excludes that date")
  expect first_conflict([called_off, change]) == misfit_because("its series is cancelled")
  expect first_conflict([each(excluding, called_off), cancellation]) is none
}

test "a change to all later occurrences is reported if a change to just one replaces it" {
  id = "RECURRENCE-ID;RANGE=THISANDFUTURE:20270308T090000Z"
  afternoons = event("a", [id, "SEQUENCE:1", "DTSTART:20270308T140000Z"])
  once_in_gym = event("a", ["RECURRENCE-ID:20270308T090000Z", "SEQUENCE:2", "LOCATION:Gym"])
  expect report_on([calendar([series([]), afternoons]), calendar([once_in_gym])]) == """
    1 conflict to settle.

    1. The newest change to the 20270308T090000Z occurrence of UID a replaces one that changed other occurrences too.
       Published: 2.ics:2
       Not published: 1.ics:7
       Families no longer get the change to those other occurrences.
       To settle it, have the older change withdrawn, or moved to the first of the others.

    """
}

test "a change that only an older export of its series has is published and reported" {
  newer = series(["SEQUENCE:1"])
  no_choir = cancellation.replace("UID:a", "UID:a\nDTSTART:20270308T090000Z")
  files = [calendar([series([]), no_choir]), calendar([newer])]
  expect published(files) == merged_calendar([newer, no_choir])
  expect report_on(files) == """
    1 conflict to settle.

    1. There's a change to the 20270308T090000Z occurrence of UID a, but it doesn't come with the newest revision of its series.
       Published: 1.ics:7
       Published series: 2.ics:2
       Families still get the change, though the newer series may have dropped it.
       To settle it, leave out the old export, or have the change sent again with the newer series.

    """

  // Sending it again only helps if it comes with the newer series, or has caught up with it.
  expect report_on(files + [calendar([no_choir])]) == report_on(files)
  again = each([newer, no_choir], [no_choir.replace("UID:a", "UID:a\nSEQUENCE:1"), ""])
  expect report_on(files + [calendar(again)]) == "No conflicts to settle.\n"
}

const left_over = "it doesn't come with the newest revision of its series"

// One calendar, by the revisions that it has of the series and of one change.
data Export { of_series: List<Revision>, of_change: List<Revision> }

fn Export.text(self) -> Text {
  changes = @of_change.map(number => change.replace("UID:a", "UID:a\nSEQUENCE:{number}"))
  calendar(changes + @of_series.map(number => series(["SEQUENCE:{number}"])))
}

test "a change is reported just if it only comes with older series, or is older and never with it" (
  exports: List<Export>,
  is_joined: Bool,
) {
  files = exports.map(export => export.text())
  newest = exports.flat_map(export => copy export.of_series).max() else 0
  holders = exports.filter(export => not export.of_change.is_empty())
  is_in_old_exports = holders.all(export => export.of_series.max() is some(own) and own < newest)
  is_left_over = holders.flat_map(export => copy export.of_change).max() is some(winning)
    and (is_in_old_exports
      or (winning < newest and not holders.any(export => {
        export.of_change.has(winning) and export.of_series.has(newest)
      })))

  inputs: List<Text> = if is_joined { [calendar([]) + files.join("")] } else { files }
  expect report_on(inputs).count(left_over) == if is_left_over { 1 } else { 0 }
}

// Returns what's said of the 8 March occurrence, in conflicts and in notes.
fn findings_on(files: [Text]) -> List<Text> {
  report_on(files).lines().filter(line => line.contains("20270308T090000Z")).map(line => copy line)
}

test "a leftover change is listed once, even if its series' rule can't be followed" {
  sent = each(change, cancellation)
  old_export = calendar([series([]), sent])
  newer = series(["SEQUENCE:1"])
  unknown = each(newer.replace("WEEKLY", "HOURLY"), event("a", ["SEQUENCE:1"]))
  expect findings_on([old_export, calendar([unknown])]) == [misfit_because(left_over)]
  expect findings_on([old_export, calendar([newer.replace("T09", "T10")])])
    == [misfit_because("its series has no occurrence at that time")]

  dropping = series(["SEQUENCE:1", each("STATUS:CANCELLED", "EXDATE:20270308T090000Z")])
  found = findings_on([old_export, calendar([dropping])])
  expect found.size == if sent == cancellation { 0 } else { 1 }
  expect not found.any(line => line.contains(left_over))
}

const stop_id = "RECURRENCE-ID;RANGE=THISANDFUTURE:20270301T090000Z"
const stop = event("a", [stop_id, "DTSTART:20270301T090000Z", "STATUS:CANCELLED"])

test "a change after a cancellation of all later occurrences is published and reported" {
  files = [calendar([series([]), change]), calendar([stop])]
  expect published(files) == merged_calendar([series([]), stop, change])
  expect report_on(files) == """
    1 conflict to settle.

    1. There's a change to the 20270308T090000Z occurrence of UID a, but its series is cancelled from an earlier occurrence on.
       Published: 1.ics:7
       Published cancellation: 2.ics:2
       Families' apps may show that occurrence as going ahead.
       To settle it, have the change cancelled or withdrawn, or have the cancellation corrected.

    """
}

type Week = Int where 0 <= it <= 2
type Revision = Int where 0 <= it <= 2

// THISANDPRIOR is from RFC 2445, which older programs still follow.
table Reach  | parameter: Str         | weeks_before: Int | weeks_after: Int {
  one        | ""                     | 0                 | 0
  later      | ";RANGE=THISANDFUTURE" | 0                 | 9
  lower_case | ";range=thisandfuture" | 0                 | 9
  earlier    | ";RANGE=THISANDPRIOR"  | 9                 | 0
}

data DraftChange { week: Week, reach: Reach, revision: Revision, is_id_in_utc: Bool }

fn DraftChange.changes(self, week: Int) -> Bool {
  @week - @reach.weeks_before <= week <= @week + @reach.weeks_after
}

fn DraftChange.text(self, stamp: Int) -> Text {
  day = 15 + 7 * @week
  time = if @is_id_in_utc { ":202703{day}T090000Z" } else { ";TZID=CST:202703{day}T170000" }
  event("a", ["RECURRENCE-ID{@reach.parameter}{time}", "SEQUENCE:{@revision}", "DTSTAMP:{stamp}"])
}

test "an older change is reported just if some week that it changed is no longer covered" (
  drafts: List<DraftChange>,
) {
  files = List.filled_by(drafts.size, at => calendar([china, drafts[at].text(at)]))
  merged = merge_of(files + [calendar([series([])])])
  output = calendar_of(merged)
  report = Report(merged).text()
  var winners = List<DraftChange>()
  for at, draft in drafts {
    if output.contains("DTSTAMP:{at}\n") { winners.push(draft) }
  }

  for at, draft in drafts {
    kept = winners.first_where(each => each.week == draft.week) else panic("its week has one")
    is_named = report.contains("Not published: {at + 1}.ics:")
    is_covered = [-1, 0, 1, 2, 3].all(week => kept.changes(week) or not draft.changes(week))
    expect is_covered or is_named
    if kept.revision > draft.revision and is_covered { expect not is_named }
  }
}

const stopped = "its series is cancelled from an earlier occurrence on"

test "a change is reported just if it goes ahead in a week that a published cancellation ends" (
  drafts: List<(DraftChange, Bool)>,
  is_followed: Bool,
) {
  var files = List<Text>()
  for at, (draft, is_cancelled) in drafts {
    files.push(calendar([china, draft.text(at), if is_cancelled { "METHOD:CANCEL" } else { "" }]))
  }

  head = series([]).replace("WEEKLY", if is_followed { "WEEKLY" } else { "HOURLY" })
  merged = merge_of(files + [calendar([head])])
  output = calendar_of(merged)
  winners = List.filled_by(drafts.size, at => at).filter(at => output.contains("STAMP:{at}\n"))
  stops = winners.filter(at => drafts[at].1 and drafts[at].0.changes(drafts[at].0.week + 1))
  first = stops.min_by(at => drafts[at].0.week)
  var expected = List<List<Text>>()
  for at in winners.sorted_by(each => drafts[each].0.week) {
    if first is some(from) and drafts[from].0.week < drafts[at].0.week and not drafts[at].1 {
      expected.push(["Published: {at + 1}.ics:10", "Published cancellation: {from + 1}.ics:10"])
    }
  }

  reported = conflicts_in(Report(merged).text()).filter(conflict => conflict[0].contains(stopped))
  expect reported.map(conflict => copy conflict[1..]) == expected
}

test "a change after a cancellation is listed once, and for the first reason that applies" {
  old_export = calendar([series([]), change])
  newer = series(["SEQUENCE:1"])
  fitting = each(newer, newer.replace("WEEKLY", "HOURLY"), event("a", ["SEQUENCE:1"]))
  expect findings_on([old_export, calendar([fitting, stop])]) == [misfit_because(stopped)]
  expect findings_on([old_export, calendar([newer.replace("WEEKLY", "MONTHLY"), stop])])
    == [misfit_because("its series has no occurrence at that time")]

  // With no series, the cancellation is a conflict too, and comes first.
  expect findings_on([calendar([change, stop])])
    == [misfit_because("none of the files has its series").replace("1. ", "2. ")]
  expect findings_on([calendar([series([]), cancellation]), calendar([fitting, stop])])
    == [misfit_because(left_over)]
}

test "a change that can't be checked is never passed over in silence" {
  unfollowed = china.replace("END:STANDARD", "RRULE:FREQ=YEARLY;BYYEARDAY=1\nEND:STANDARD")
  zone = each(block("VTIMEZONE", ["TZID:CST"]), unfollowed)
  zoned = event("a", ["DTSTART;TZID=CST:20270301T090000"])
  expect first_conflict([zone, zoned, change]) == misfit_because(
    "a time zone that's missing or can't be followed hides which occurrence it replaces"
  )

  unknown = each(series([]).replace("WEEKLY", "HOURLY"), event("a", []))
  expect report_on([calendar([change, unknown])]) == """
    No conflicts to settle.

    Notes, which need no action:
    - The change to the 20270308T090000Z occurrence of UID a at 1.ics:2 is published unchecked, because its series' dates couldn't be worked out.

    """
}
