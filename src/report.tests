import ./samples { block, calendar, event, fixed_zone, sources_of }

fn report_on(files: [Text]) -> Text { Report(merge.merge(sources_of(files))).text() }

test "identical and outdated copies aren't conflicts" {
  newer = event("a", ["SEQUENCE:1"])
  older = event("a", ["DTSTART;TZID=Nowhere:20270301T090000"])
  expect report_on([calendar([newer, older]), calendar([newer])]) == "No conflicts to settle.\n"
}

test "a tie shows how each rival differs from what's published" {
  alarm = block("VALARM", ["TRIGGER:-P1D"])
  expect report_on([
    calendar([event("a", ["SEQUENCE:2", `SUMMARY:Bach\, live`, "LOCATION:Hall"])]),
    calendar([event("a", ["SEQUENCE:2", `SUMMARY:Bach\, live`, "LOCATION:Gym"])]),
    calendar([event("a", ["SEQUENCE:2", `SUMMARY:Bach\, live`, "LOCATION:Hall", alarm])]),
  ]) == """
    1 conflict to settle.

    1. Copies of "Bach, live" (UID a) differ, but have the same revision number, 2.
       Published: 1.ics:2
       Not published: 2.ics:2
         only in 1.ics:2: LOCATION:Hall
         only in 2.ics:2: LOCATION:Gym
       Not published: 3.ics:2
         only in 3.ics:2: BEGIN:VALARM | TRIGGER:-P1D | END:VALARM
       To settle it, have the right copy sent again with a higher revision number.

    """
}

const exam = event("exam", ["DTSTART;TZID=CST:20270301T090000"])
const china = fixed_zone("CST", "+0800")
const chicago = fixed_zone("CST", "-0600")

test "a tie that comes from a time zone says so" {
  expect report_on([calendar([china, exam]), calendar([chicago, exam])]).lines()[5..7] == [
    "     only in 1.ics:10: DTSTART;TZID=CST:20270301T090000 (CST as defined at 1.ics:2)",
    "     only in 2.ics:10: DTSTART;TZID=CST:20270301T090000 (CST as defined at 2.ics:2)",
  ]
}

test "a zone with no definition is a conflict, once for each file" {
  others = ["b", "c"].map(uid => exam.replace("exam", uid))
  report = report_on([calendar([exam, others[0]]), calendar([others[1]])])
  expect report.lines().filter(line => not line.starts_with(" ") and not line.is_empty()) == [
    "2 conflicts to settle.",
    "1. The time zone CST is used at 1.ics:2, but that calendar doesn't define it.",
    "2. The time zone CST is used at 2.ics:2, but that calendar doesn't define it.",
  ]
}

test "renamed zones and skipped components are only notes" {
  other = calendar([chicago, exam.replace("exam", "b"), block("VFREEBUSY", [])])
  expect report_on([calendar([china, exam]), other]) == """
    No conflicts to settle.

    Notes, which need no action:
    - More than one time zone is called CST. The one at 2.ics:2 is published as CST-2.
    - The VFREEBUSY at 2.ics:14 is left out: it's no event, to-do or journal entry.

    """
}

test "a calendar can't put terminal codes or lines of its own in the report" {
  uid = `a\nNo conflicts`
  report = report_on([calendar([event(uid, ["SUMMARY:\u{1b}[2J"]), event(uid, [])])])
  expect not report.has(0x1b) and not report.contains("\nNo conflicts")
}
