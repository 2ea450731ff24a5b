// Builds the text of small calendars for tests, and merges them.

import ./decisions
import ./merge { Merged }
import ./publishing
import ./report { Report }
import ./sources { Sources }

pub fn block(name: Str, lines: [Text]) -> Text {
  "BEGIN:{name}\n{lines.map(line => "{line.trim_end()}\n").join("")}END:{name}\n"
}

pub fn calendar(parts: [Text]) -> Text { block("VCALENDAR", parts) }

pub fn event(uid: Str, lines: [Text]) -> Text { block("VEVENT", ["UID:{uid}"] + lines) }

pub const cancelled = "STATUS:CANCELLED"

// Makes a change a "this and future" one.
pub fn from_then_on(change: Str) -> Text {
  change.replace("RECURRENCE-ID", "RECURRENCE-ID;RANGE=THISANDFUTURE")
}

// A zone whose clocks never change. It takes 8 lines.
pub fn fixed_zone(name: Str, offset: Str) -> Text {
  lines: List<Text> = ["DTSTART:19700101T000000", "TZOFFSETFROM:{offset}", "TZOFFSETTO:{offset}"]
  block("VTIMEZONE", ["TZID:{name}", block("STANDARD", lines)])
}

// Two zones with one name.
pub const china = fixed_zone("CST", "+0800")
pub const chicago = fixed_zone("CST", "-0600")

// Reads these calendars as the files 1.ics, 2.ics and so on.
pub fn sources_of(files: [Text]) -> Sources {
  var sources = Sources {}
  for at, contents in files { sources.add_file("{at + 1}.ics", contents) }
  sources
}

// Merges these calendars. `lines` are the decisions file d.txt, if there is one.
pub fn merge_of(files: [Text], lines: [Text]? = none, public_only: Bool = false) -> Merged {
  decided = lines.map(all => decisions.parse("d.txt", all.join("\n")))
  merge.merge(sources_of(files), decided, public_only)
}

// Returns the merged calendar, with plain line endings.
pub fn calendar_of(merged: Merged) -> Text { publishing.calendar(merged, none).replace("\r", "") }

pub fn published(files: [Text], lines: [Text]? = none, public_only: Bool = false) -> Text {
  calendar_of(merge_of(files, lines, public_only))
}

pub fn report_on(files: [Text], lines: [Text]? = none, public_only: Bool = false) -> Text {
  Report(merge_of(files, lines, public_only)).text()
}

pub fn open_count(files: [Text], lines: [Text]? = none) -> Int {
  Report(merge_of(files, lines)).conflict_count()
}

pub fn rival_count(files: [Text]) -> Int {
  merge_of(files).outcomes.sum(each => each.choice.rivals.size)
}

// Returns the first headline in the report on one calendar.
pub fn first_conflict(entries: [Text]) -> Text? { report_on([calendar(entries)]).lines().get(2) }

// Returns the lines that a report offers for the decisions file, just as they're shown.
pub fn offered(report: Str) -> List<Text> {
  indented = report.lines().filter(line => line.starts_with("     "))
  indented.filter(line => not line.starts_with("     only in ")).map(line => copy line)
}

// The merged calendar that has these parts, with plain line endings.
pub fn merged_calendar(parts: [Text]) -> Text {
  calendar(["VERSION:2.0\nPRODID:-//School Calendar Combiner//EN"] + parts)
}

// New York since 1987, with the rules that changed in 2007.
pub const new_york = """
  BEGIN:VTIMEZONE
  TZID:America/New_York
  BEGIN:DAYLIGHT
  DTSTART:19870405T020000
  RRULE:FREQ=YEARLY;BYMONTH=4;BYDAY=1SU;UNTIL=20060402T070000Z
  TZOFFSETFROM:-0500
  TZOFFSETTO:-0400
  END:DAYLIGHT
  BEGIN:STANDARD
  DTSTART:19871025T020000
  RRULE:FREQ=YEARLY;BYMONTH=10;BYDAY=-1SU;UNTIL=20061029T060000Z
  TZOFFSETFROM:-0400
  TZOFFSETTO:-0500
  END:STANDARD
  BEGIN:DAYLIGHT
  DTSTART:20070311T020000
  RRULE:FREQ=YEARLY;BYMONTH=3;BYDAY=2SU
  TZOFFSETFROM:-0500
  TZOFFSETTO:-0400
  END:DAYLIGHT
  BEGIN:STANDARD
  DTSTART:20071104T020000
  RRULE:FREQ=YEARLY;BYMONTH=11;BYDAY=1SU
  TZOFFSETFROM:-0400
  TZOFFSETTO:-0500
  END:STANDARD
  END:VTIMEZONE

  """
