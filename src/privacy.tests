import random
import ./merge { Merged }
import ./plain_merge { draw_school }
import ./report { Report }
import ./samples {
  block, calendar, calendar_of, cancelled, chicago, china, event, from_then_on, merge_of,
  merged_calendar, offered, open_count, published, report_on, sources_of,
}

fn public_calendar(files: [Text], lines: [Text]? = none) -> Text {
  published(files, lines, public_only: true)
}

fn public_report(files: [Text], lines: [Text]? = none) -> Text {
  report_on(files, lines, public_only: true)
}

fn notes_on(files: [Text]) -> List<Text> {
  public_report(files).lines().filter_map(line => copy try line.strip_prefix("- "))
}

fn only_notes(notes: [Text]) -> Text {
  listed = notes.map(note => "- {note}\n").join("")
  "No conflicts to settle.\n\nNotes, which need no action:\n{listed}"
}

fn left_out(subject: Str) -> Text { "{subject} is left out: it's private." }

test "any CLASS but PUBLIC is private" {
  line = each(
    "CLASS:PRIVATE",
    "class: Confidential",
    "CLASS:X-STAFF",
    "CLASS:",
    "CLASS:PUBLIC,PRIVATE",
    "CLASS;X-WAS=PUBLIC:PRIVATE",
    "CLASS:PUBLIC\nCLASS:PRIVATE",
    "CLASS:PRIVATE\nCLASS:PUBLIC",
  )

  files = [calendar([block(each("VEVENT", "VTODO", "VJOURNAL"), ["UID:a", line])])]
  expect public_calendar(files) == merged_calendar([])
  expect public_report(files) == only_notes([left_out("UID a at 1.ics:2")])
}

test "an event is published if it's PUBLIC in any spelling, or has no CLASS of its own" {
  line = each("CLASS: public \nURL:x", "X-CLASS:PRIVATE", block("VALARM", ["CLASS:PRIVATE"]))
  files = [calendar([event("a", [line])])]
  expect public_calendar(files) == merged_calendar([event("a", [line])])
  expect public_report(files) == "No conflicts to settle.\n"
}

test "the highest revision says whether an event is private" {
  first = calendar([event("a", ["SUMMARY:Meeting"])])
  second = calendar([event("a", ["SEQUENCE:1", "CLASS:PRIVATE"])])
  third = event("a", ["SEQUENCE:2"])
  expect public_calendar([first, second]) == merged_calendar([])
  expect public_report([first, second]) == only_notes([left_out("UID a at 2.ics:2")])
  expect public_calendar([first, second, calendar([third])]) == merged_calendar([third])
  expect public_report([first, second, calendar([third])]) == "No conflicts to settle.\n"
}

test "a zone that only private events use isn't published or reported, and takes no name" {
  zoned = "DTSTART;TZID=CST:20270301T090000"
  public: List<Text> = [chicago, event("exam", [zoned])]
  files = [
    calendar([china, event("a", [zoned, "CLASS:PRIVATE"])]),
    calendar([event("b", [zoned, "CLASS:PRIVATE"])]),
    calendar(["X-WR-TIMEZONE:CST", event("c", ["DTSTART:20270301T090000", "CLASS:PRIVATE"])]),
    calendar(public),
  ]

  expect public_calendar(files) == merged_calendar(public)
  expect public_report(files) == only_notes(
    ["UID a at 1.ics:10", "UID b at 2.ics:2", "UID c at 3.ics:3"].map(each => left_out(each))
  )
}

fn club(lines: [Text]) -> Text {
  event("club", ["DTSTART:20270503T080000Z", "RRULE:FREQ=WEEKLY"] + lines)
}

const drop_in = club(["SUMMARY:Drop-in"])

// The club meets on 3, 10, 17 and 24 May. This copy starts `days_later` than usual, or has no start
// if that's none.
fn week(day: Int, revision: Int, lines: [Text], days_later: Int? = 0) -> Text {
  var own: List<Text> = ["SEQUENCE:{revision}", "RECURRENCE-ID:202705{day}T080000Z"]
  if days_later is some(days) { own.push("DTSTART:202705{day + days}T080000Z") }
  event("club", own + lines)
}

fn occurrence(day: Int, place: Str) -> Text {
  "the 202705{day}T080000Z occurrence of UID club at {place}"
}

test "private changes leave their series as it is, and are noted in the calendar's order" {
  private = "CLASS:PRIVATE"
  files = [
    calendar([week(24, 0, [private]), event("a", [private]), week(10, 0, [private])]),
    calendar([week(17, 0, []), club([])]),
  ]

  expect public_calendar(files) == merged_calendar([club([]), week(17, 0, [])])
  expect public_report(files).starts_with("2 conflicts")
  expect notes_on(files) == [
    left_out(occurrence(10, "1.ics:13")),
    left_out(occurrence(24, "1.ics:2")),
    left_out("UID a at 1.ics:9"),
  ]
}

test "a change that's left out isn't said to be published unchecked" {
  hourly = club([]).replace("WEEKLY", "HOURLY")
  files = [calendar([week(10, 0, ["CLASS:PRIVATE"]), hourly])]
  expect public_report(files).starts_with("1 conflict to settle.\n\n1. There's a private change")
  expect notes_on(files) == [left_out(occurrence(10, "1.ics:2"))]
}

test "a private change that's withdrawn has only its decision's line" {
  decision = "withdraw | 1.ics | 0 | 20270510T080000Z | * | club"
  expect public_report([calendar([week(10, 0, ["CLASS:PRIVATE"])])], [decision])
    == "No conflicts to settle.\n\nDecisions:\n- d.txt:1: withdrew 1.ics:2\n"
}

test "a private event's conflicts are still reported, but it isn't said to be published" {
  private = "CLASS:PRIVATE"
  files = [
    calendar([event("a", [private, "LOCATION:Hall"]), week(10, 0, [private])]),
    calendar([event("a", [private]), event("b", [private, "STATUS:CANCELLED"])]),
  ]

  expect public_report(files).cut_text("\nNotes").0 == """
    3 conflicts to settle.

    1. Copies of UID a differ, but have the same revision number, 0.
       Left out as private: 1.ics:2
       Not published: 2.ics:2
         only in 1.ics:2: LOCATION:Hall
       To settle it, have the right copy sent again with a higher revision number.

    2. There's a change to the 20270510T080000Z occurrence of UID club, but none of the files has its series.
       Left out as private: 1.ics:7
       To settle it, have the change or its series corrected, or have the change withdrawn.

    3. The event UID b is cancelled, but none of the files gives its start.
       Left out as private: 2.ics:6
       To settle it, add a file that has the event, or have the cancellation sent with a start.

    """

  // One decisions file serves for runs with the option and without.
  lines = offered(public_report(files, []))
  expect lines.size == 5 and lines == offered(report_on(files, []))
}

test "a private series takes all its changes with it, whatever their CLASS" {
  files = [
    calendar([week(10, 0, []), week(17, 0, ["CLASS:PUBLIC"])]),
    calendar([club(["CLASS:X"])]),
  ]
  expect public_calendar(files) == merged_calendar([])
  expect public_report(files) == only_notes([
    left_out("UID club at 2.ics:2"),
    left_out(occurrence(10, "1.ics:2")),
    left_out(occurrence(17, "1.ics:8")),
  ])
}

test "a change that came with a private series is only published once it comes without" {
  moved = week(10, 0, ["LOCATION:Clinic"])
  before = [moved, club(["CLASS:PRIVATE"])]
  after = club(["SEQUENCE:1"])
  expect public_calendar([calendar(before), calendar([after])]) == merged_calendar([after])
  expect public_calendar([calendar(before), calendar([after, moved])])
    == merged_calendar([after, moved])
  expect public_calendar([calendar(before + [after])]) == merged_calendar([after, moved])
}

test "an event that ties with a private copy is left out, until the office chooses" {
  public = event("a", ["SUMMARY:Review"])
  copies = [calendar([public]), calendar([event("a", ["SUMMARY:Review", "CLASS:PRIVATE"])])]
  for files in [copy copies[..], copies.reversed()] {
    expect public_calendar(files) == merged_calendar([])
    expect public_report(files).starts_with("1 conflict")
    expect public_report(files).ends_with("- {left_out("\"Review\" (UID a) at 1.ics:2")}\n")
  }

  expect public_calendar(copies, ["choose | 1.ics | 0 | - | * | a"]) == merged_calendar([public])
  expect public_calendar(copies, ["choose | 1.ics | 0 | - | stale | a"]) == merged_calendar([])
  expect public_calendar(copies, ["choose | 2.ics | 0 | - | * | a"]) == merged_calendar([])
}

const start = "DTSTART:20270422T080000Z"
const review = event("a", ["SEQUENCE:1", start, "SUMMARY:Review of Sam", "CLASS:PRIVATE"])

fn only_cancelled(subject: Str) -> Text {
  "{left_out(subject)} Only its cancellation is published."
}

test "a bare cancellation of a private event borrows its start, but not its title" {
  notice: List<Text> = ["SEQUENCE:2"] + each<List<Text>>([], ["CLASS:PUBLIC"])
  files = [calendar([review]), calendar(["METHOD:CANCEL", event("a", notice)])]
  expect public_calendar(files) == merged_calendar([event("a", ["SEQUENCE:2", cancelled, start])])
  expect public_report(files) == only_notes([only_cancelled("UID a at 2.ics:3")])
}

test "a cancellation that repeats a private event without its CLASS loses its text and alarms" {
  needed: List<Text> = ["DTSTAMP:20270101T000000Z", "SEQUENCE:2", cancelled, start]
  text: List<Text> = [
    "SUMMARY:Review of Sam",
    "LOCATION:Clinic",
    "DESCRIPTION:Sam is away",
    "ORGANIZER:mailto:nurse@example.org",
    "ATTENDEE:mailto:parent@example.org",
    "DTEND;TZID=Nowhere:20270422T090000",
    block("VALARM", ["DESCRIPTION:Sam"]),
  ]

  files = [calendar([event("a", needed + text), review])]
  expect public_calendar(files) == merged_calendar([event("a", needed)])
  expect public_report(files)
    == only_notes([only_cancelled("\"Review of Sam\" (UID a) at 1.ics:2")])
}

test "once an event has been made public, a cancellation is published whole if it says PUBLIC" {
  public: List<Text> = ["SEQUENCE:2", start, "SUMMARY:Open day"]
  notice: List<Text> = ["SEQUENCE:3", cancelled]
  expect public_calendar([calendar([review, event("a", public), event("a", notice)])])
    == merged_calendar([event("a", notice + [start])])

  open_notice = notice + ["CLASS:PUBLIC"]
  expect public_calendar([calendar([review, event("a", public), event("a", open_notice)])])
    == merged_calendar([event("a", open_notice + public[1..])])

  marked = event("a", public + [cancelled, "CLASS:PUBLIC"])
  expect public_calendar([calendar([review, marked])]) == merged_calendar([marked])
}

test "a private cancellation only reaches families who may have the event" {
  notice: List<Text> = ["SEQUENCE:2", cancelled, start]
  private = event("a", notice + ["CLASS:PRIVATE", "LOCATION:Clinic"])
  expect public_calendar([calendar([private, review])]) == merged_calendar([])
  expect public_report([calendar([private, review])]) == only_notes([left_out("UID a at 1.ics:2")])
  expect public_calendar([calendar([private, event("a", [start])])])
    == merged_calendar([event("a", notice)])
}

test "a cancelled occurrence goes with its series, and without its private lines" {
  off = week(10, 0, [cancelled, "CLASS:PRIVATE", "SUMMARY:Sam is ill"], days_later: none)
  expect public_calendar([calendar([club([]), off])]) == merged_calendar([
    club([]),
    week(10, 0, [cancelled, "DTSTART:20270510T080000Z"], days_later: none),
  ])

  private_series = club(["SUMMARY:Sam's therapy", "CLASS:PRIVATE"])
  bare = week(10, 0, [cancelled], days_later: none)
  expect public_calendar([calendar([private_series, bare])]) == merged_calendar([])
}

test "a private series that's cancelled takes its changes with it" {
  notice: List<Text> = ["SEQUENCE:1", cancelled]
  expect public_calendar([
    calendar([club(["CLASS:PRIVATE"]), event("club", notice)]),
    calendar([week(10, 0, ["LOCATION:Clinic"])]),
  ]) == merged_calendar([event("club", notice + ["DTSTART:20270503T080000Z"])])
}

const secret: List<Text> = [
  "SUMMARY:Safeguarding: Tom Lee",
  "LOCATION:Room 4",
  "ATTENDEE:mailto:mrs.lee@example.org",
]

const moved_in_private: List<Text> = [
  calendar([drop_in, week(10, 1, [cancelled])]),
  calendar([week(10, 2, ["CLASS:PRIVATE"] + secret, days_later: 1)]),
]

const moved_note = """
  Notes, which need no action:
  - the 20270510T080000Z occurrence of "Safeguarding: Tom Lee" (UID club) at 2.ics:2 is left out: it's private.

  """

test "a private change to a public series is a conflict until it's accepted" {
  expect public_calendar(moved_in_private) == merged_calendar([drop_in])
  expect public_report(moved_in_private)
    == """
      1 conflict to settle.

      1. There's a private change to the 20270510T080000Z occurrence of "Safeguarding: Tom Lee" (UID club), so families still see that occurrence as the series has it.
         Left out as private: 2.ics:2
         Published series: 1.ics:2
         To settle it, have the change sent again as a public one or as a cancellation, with a higher revision number.


      """
      + moved_note

  lines: List<Text> = ["accept | 2.ics | 2 | 20270510T080000Z | * | club"]
  expect public_calendar(moved_in_private, lines) == merged_calendar([drop_in])
  expect public_report(moved_in_private, lines)
    == "No conflicts to settle.\n\nDecisions:\n- d.txt:1: accepted 2.ics:2\n\n{moved_note}"
}

test "a private change can't be withdrawn, and its code only fits once the office has seen it" {
  [line] = offered(public_report(moved_in_private, [])) else panic("one line is offered")
  expect line.trim().starts_with("accept | 2.ics | 2 | 20270510T080000Z | ")
  expect public_report(moved_in_private, [line]).starts_with("No conflicts")
  expect public_report(moved_in_private, [line.replace("accept", "withdraw")])
    .contains("unused, nothing to settle")

  // Without the option, this change's only conflict is that it cuts an older one short.
  files = moved_in_private.map(file => {
    file.replace("1\nRECURRENCE-ID", "1\nRECURRENCE-ID;RANGE=THISANDFUTURE")
  })

  earlier = offered(report_on(files, []))
  expect earlier.size == 1 and public_report(files, earlier).starts_with("2 conflicts")

  both = earlier + offered(public_report(files, earlier))
  expect public_report(files, both).starts_with("No conflicts")
  expect open_count(files, both) == 0
}

const private_details: List<Text> = ["CLASS:PRIVATE"] + secret
const cancels_with_details: List<Text> = [copy cancelled] + secret

test "a notice loses its details if any week of its club is private" {
  rest_of_term = from_then_on(week(10, 1, private_details))
  files = [
    calendar([drop_in, rest_of_term]),
    calendar(["METHOD:CANCEL", week(17, 2, cancels_with_details)]),
  ]

  expect public_calendar(files) == merged_calendar([drop_in, week(17, 2, [cancelled])])
  expect notes_on(files)[1] == only_cancelled(
    `the 20270517T080000Z occurrence of "Safeguarding: Tom Lee" (UID club) at 2.ics:3`
  )
}

// Writes a copy's times on the club's own clock, which is an hour ahead of UTC.
fn in_london(entry: Str) -> Text {
  entry.replace(":2027", ";TZID=Europe/London:2027").replace("T080000Z", "T090000")
}

test "a notice loses its details even if it can't be matched with its private week" {
  notice = week(10, 2, cancels_with_details)
  files = [
    calendar([in_london(drop_in), in_london(week(10, 1, private_details))]),
    calendar(["METHOD:CANCEL", notice]),
  ]

  expect public_calendar(files) == merged_calendar([in_london(drop_in), week(10, 2, [cancelled])])

  // This one cancels every week, of a series that no file has.
  all: List<Text> = ["DTSTART:20270503T080000Z", cancelled]
  expect public_calendar([calendar([week(10, 1, private_details), event("club", all + secret)])])
    == merged_calendar([event("club", all)])
}

test "a notice loses its details even if a zone's name clashes, and the rule isn't followed" {
  oral = event("oral", ["DTSTART;TZID=CST:20270503T090000", "RRULE:FREQ=DAILY;BYHOUR=9,14"])
  starts = "DTSTART;TZID=CST:20270511T090000"
  sitting = event("oral", ["RECURRENCE-ID;TZID=CST:20270511T090000", starts] + private_details)
  notice: List<Text> = ["SEQUENCE:1", "RECURRENCE-ID;TZID=CST:20270510T190000", cancelled]
  files = [
    calendar([china, oral, sitting]),
    calendar(["METHOD:CANCEL", chicago, event("oral", notice + secret)]),
  ]

  renamed = notice.map(line => line.replace("CST", "CST-B"))
  expect public_calendar(files) == merged_calendar([
    china,
    chicago.replace("CST", "CST-B"),
    oral,
    event("oral", renamed + [starts]),
  ])

  expect public_report(files).starts_with("No conflicts")
}

test "once a private club is public, only changes that come with it are published whole" {
  public: List<Text> = [
    club(["SUMMARY:Drop-in", "SEQUENCE:2"]),
    week(24, 2, ["SUMMARY:Drop-in", "LOCATION:Library"], days_later: 1),
  ]

  files = [
    calendar([club(private_details)]),
    calendar(["METHOD:CANCEL", week(10, 1, cancels_with_details)]),
    calendar([week(17, 1, secret, days_later: 1)]),
    calendar(public),
  ]

  expected = merged_calendar([public[0], week(10, 1, [cancelled]), public[1]])
  expect public_calendar(files) == expected

  // It makes no difference if that change was sent alone first.
  expect public_calendar([calendar([public[1]])] + files) == expected
}

// Returns each event in a calendar by its DTSTAMP, which no other drawn copy has.
fn by_stamp(merged: Merged) -> Map<Text, Entry> {
  Map.of(sources_of([calendar_of(merged)]).entries, entry => (stamp_of(entry), copy entry))
}

fn stamp_of(entry: Entry) -> Text {
  entry.body.first("DTSTAMP")?.value else panic("a drawn copy has one")
}

fn values(entry: Entry) -> (List<Text>, Int) {
  (entry.body.properties.map(line => "{line.name}:{line.value}"), entry.body.children.size)
}

test "no secret gets out, nothing goes without a note, and no change loses its series" (seed: u64) {
  var rng = random.new(seed)
  for _ in 0..5 {
    var school = draw_school(edit rng, public_only: true)
    school.draw_decisions(edit rng)
    merged = merge_of(school.files, school.decisions(), public_only: true)
    expect not calendar_of(merged).contains("Secret")
    expect not calendar_of(merged).contains("PRIVATE")

    all = by_stamp(merge_of(school.files, school.decisions()))
    kept = by_stamp(merged)
    report = Report(merged).text()
    for sent in sources_of(school.files).entries {
      (before, after) = (all.get(stamp_of(sent)), kept.get(stamp_of(sent)))
      is_changed = before.map(entry => values(entry)) != after.map(entry => values(entry))

      // A private cancellation is noted even if it had no text to lose.
      is_stripped = after is not none and report.contains(only_cancelled(" at {sent.place}"))
      expect report.contains(left_out(" at {sent.place}")) == (is_changed or is_stripped)
      if is_stripped { expect after?.is_cancelled() == true }
      expect before is not none or after is none
      if before is not none and after is none and sent.replaces is none {
        expect not kept.any((_, entry) => entry.uid == sent.uid)
      }
    }
  }
}

table Class | line: Str {
  unmarked  | ""
  public    | "CLASS:PUBLIC"
  private   | "CLASS:PRIVATE"
}

// Several of these mean 10 May, though they can't all be matched.
table Target | line: Str {
  series     | "RRULE:FREQ=WEEKLY"
  tenth      | "RECURRENCE-ID:20270510T080000Z"
  from_tenth | "RECURRENCE-ID;RANGE=THISANDFUTURE:20270510T080000Z"
  by_date    | "RECURRENCE-ID;VALUE=DATE:20270510"
  in_london  | "RECURRENCE-ID;TZID=Europe/London:20270510T090000"
  later      | "RECURRENCE-ID:20270517T080000Z"
}

data Draft {
  is_to_do: Bool,
  target: Target,
  class: Class,
  revision: Int,
  is_cancelled: Bool,
  has_start: Bool,
  title: Text?,
}

fn draw_draft(edit rng: random.Rng, name: Str) -> Draft {
  target = if rng.chance(0.3) { Target.series } else { Target.all[rng.below(Target.all.size)] }
  Draft {
    is_to_do: rng.chance(0.1),
    target,
    class: if rng.chance(0.5) { :unmarked } else { Class.all[rng.below(Class.all.size)] },
    revision: rng.below(3),
    is_cancelled: rng.chance(0.4),
    has_start: rng.chance(0.7),
    title: if rng.chance(0.8) { "SUMMARY:<{name}>" } else { none },
  }
}

fn Draft.text(self) -> Text {
  block(if @is_to_do { "VTODO" } else { "VEVENT" }, [
    "UID:club",
    "SEQUENCE:{@revision}",
    @target.line,
    @class.line,
    if @is_cancelled { cancelled } else { "" },
    if @has_start { "DTSTART:20270503T080000Z" } else { "" },
    @title else "",
  ])
}

// `others` are the copies in its calendar.
fn Draft.is_known_public(self, others: [Draft]) -> Bool {
  if @class != :unmarked or @is_cancelled { return @class == :public }

  @target == :series or others.any(other => {
    other.target == :series and other.is_to_do == @is_to_do and other.is_known_public([])
  })
}

test "once a UID is marked, families only get titles from copies that are known to be public" (
  seed: u64,
) {
  var rng = random.new(seed)
  for _ in 0..10 {
    exports = List.filled_by(1 + rng.below(4), file => {
      List.filled_by(1 + rng.below(3), at => draw_draft(edit rng, "{file}.{at}"))
    })

    if not exports.any(drafts => drafts.any(draft => draft.class == :private)) { continue }

    output = public_calendar(exports.map(drafts => calendar(drafts.map(draft => draft.text()))))
    for drafts in exports {
      for draft in drafts {
        if draft.title is some(line) and output.contains(line) {
          expect draft.is_known_public(drafts)
        }
      }
    }
  }
}
