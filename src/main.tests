// These tests run the real main on a simulated machine.
import file_details
import io
import random
import server/scenarios { CommandResult, check_all_or_nothing, read_file, run_command, write_file }
import ./plain_merge { draw_school }
import ./samples {
  block, calendar, cancelled, chicago, china, event, fixed_zone, from_then_on, merged_calendar,
}

const in_hall = event("concert", ["SEQUENCE:1", "LOCATION:Hall"])
const in_gym = event("concert", ["SEQUENCE:1", "LOCATION:Gym"])
const outputs = "--out all.ics --report report.txt"

fn with_tool(scene: fn()) {
  music = calendar([in_hall])
  office = calendar([in_gym])
  files: [(Str, [u8])] = [
    ("music.ics", music),
    ("office.ics", office),
    ("all.ics", "old calendar"),
    ("report.txt", "old report"),
  ]

  scenarios.run(main, autostart: false, files: files, scene)
}

fn refused(message: Str) -> CommandResult {
  CommandResult { exit_code: 2, stderr: "calmerge: {message}\n" }
}

fn is_untouched() -> Bool {
  read_file("all.ics") == "old calendar" and read_file("report.txt") == "old report"
}

test "a run with no conflicts writes both files quietly" with scenarios {
  with_tool(() => {
    expect run_command("music.ics music.ics {outputs} --title School") == CommandResult {}
    expect read_file("all.ics")
      == merged_calendar(["NAME:School", "X-WR-CALNAME:School", in_hall]).replace("\n", "\r\n")
    expect read_file("report.txt") == "No conflicts to settle.\n"
  })
}

test "a conflict exits with 1, and the earlier file's copy is published" with scenarios {
  with_tool(() => {
    expect run_command("office.ics music.ics {outputs}")
      == CommandResult { exit_code: 1, stderr: "calmerge: 1 conflict to settle. See report.txt\n" }
    expect read_file("all.ics") == merged_calendar([in_gym]).replace("\n", "\r\n")
    expect read_file("report.txt") is some(text) and text.contains("Not published: music.ics:2")
  })
}

const choose_gym = "choose | office.ics | 1 | - | * | concert\n"
const deciding = "music.ics office.ics --decisions d.txt"

test "a run whose conflicts are all settled exits with 0" with scenarios {
  with_tool(() => {
    write_file("d.txt", "\u{feff}# Settled by phone\r\n\r\n{choose_gym}")

    // A file that's given twice has its decisions followed once.
    expect run_command("{deciding} office.ics {outputs}") == CommandResult {}
    expect read_file("all.ics") == merged_calendar([in_gym]).replace("\n", "\r\n")
    expect read_file("report.txt")
      == "No conflicts to settle.\n\nDecisions:\n- d.txt:3: chose office.ics:2 over music.ics:2\n"
  })
}

test "a decisions file that's missing, malformed, at odds or an output changes nothing"
    with scenarios {
  with_tool(() => {
    expect run_command("{deciding} {outputs}") == refused("d.txt: no such file or folder")

    write_file("d.txt", "{choose_gym}the gym\n")
    expect run_command("{deciding} {outputs}")
      == refused("d.txt:2: expected choose, withdraw, accept or accept-zone")

    write_file("d.txt", "{choose_gym}\n{choose_gym.replace("office", "music")}")
    expect run_command("{deciding} {outputs}")
      == refused("d.txt:1 and d.txt:3 choose copies that differ")

    write_file("d.txt", choose_gym)
    for clash in ["-o ./d.txt -r report.txt", "-o all.ics -r ./d.txt"] {
      expect run_command("{deciding} {clash}") == refused("d.txt: an input can't also be an output")
    }

    expect is_untouched() and read_file("d.txt") == choose_gym
  })
}

test "a second decisions file is refused, and neither is passed over" with scenarios {
  with_tool(() => {
    write_file("d.txt", choose_gym)
    write_file("spring.txt", "# None yet\n")
    second = each("--decisions spring.txt", "--decisions=spring.txt", "--decisions d.txt")
    outcome = run_command("{deciding} {outputs} {second}")
    expect outcome.exit_code == 2 and outcome.stderr.contains("--decisions")
    expect is_untouched()
  })
}

test "a title or an input that's called --decisions isn't a second decisions file" with scenarios {
  with_tool(() => {
    write_file("d.txt", choose_gym)
    write_file("--decisions", calendar([]))
    expect run_command("{deciding} {outputs} --title=--decisions -- --decisions")
      == CommandResult {}
  })
}

// Returns the calendar, with plain line endings, and the report of a run that has no conflicts.
fn quiet_run(arguments: Str, files: [(Str, List<Text>)]) -> (Text, Text) {
  for (name, parts) in files { write_file(name, calendar(["VERSION:2.0"] + parts)) }
  expect run_command("{arguments} {outputs}") == CommandResult {}
  (some(merged), some(findings)) =
    (read_file("all.ics"), read_file("report.txt")) else panic("both were there before")
  (merged.replace("\r\n", "\n"), findings)
}

const notes_only = "No conflicts to settle.\n\nNotes, which need no action:\n"

const staff = event("staff", [
  "DTSTART:20270421T080000Z",
  "SUMMARY:Staff meeting",
  "CLASS:PRIVATE",
  block("VALARM", ["ACTION:DISPLAY", "DESCRIPTION:Bring the reports", "TRIGGER:-PT15M"]),
])

const review = event("review", [
  "DTSTART:20270422T080000Z",
  "CLASS:CONFIDENTIAL",
  "DESCRIPTION:Safeguarding review",
  "ATTENDEE:mailto:parent@example.org",
])

test "private events are left out and noted, but only with --public-only" with scenarios {
  sports = event("sports", ["DTSTART:20270420T010000Z", "SUMMARY:Sports day", "LOCATION:Field"])
  concert = event("concert", ["DTSTART:20270423T100000Z", "SUMMARY:Concert", "CLASS:PUBLIC"])
  all: List<Text> = [sports, staff, review, concert]
  with_tool(() => {
    (merged, findings) = quiet_run("school.ics --public-only", [("school.ics", all)])
    expect merged == merged_calendar([sports, concert])
    expect findings == notes_only + """
      - "Staff meeting" (UID staff) at school.ics:9 is left out: it's private.
      - UID review at school.ics:20 is left out: it's private.

      """

    expect quiet_run("school.ics", []) == (merged_calendar(all), "No conflicts to settle.\n")
  })
}

test "private to-dos and journal entries are noted too, after the other notes" with scenarios {
  alarm: List<Text> = ["CLASS:PRIVATE", "ACTION:DISPLAY", "DESCRIPTION:Pack lunch", "TRIGGER:-P1D"]
  all: List<Text> = [
    "BEGIN:VEVENT\nUID:fair\nDTSTART:20270501T010000Z\nSUMMARY:Book fair\nclass: public \nEND:VEVENT",
    event("trip", ["DTSTART:20270502T010000Z", "SUMMARY:Trip", block("VALARM", alarm)]),
    block("VTODO", ["UID:marks", "SUMMARY:Enter marks", "class:private"]),
    block("VJOURNAL", ["UID:minutes", "SUMMARY:Minutes", "CLASS:X-STAFF"]),
    block("VFREEBUSY", ["UID:busy"]),
  ]

  with_tool(() => {
    expect quiet_run("office.ics --public-only", [("office.ics", all)]).1 == notes_only + """
      - The VFREEBUSY at office.ics:30 is left out: it's no event, to-do or journal entry.
      - "Enter marks" (UID marks) at office.ics:20 is left out: it's private.
      - "Minutes" (UID minutes) at office.ics:25 is left out: it's private.

      """
  })
}

test "private events take their time zones with them" with scenarios {
  public: List<Text> = [
    fixed_zone("HKT", "+0800"),
    event("choir", ["DTSTART;TZID=HKT:20270503T160000", "RRULE:FREQ=WEEKLY", "SUMMARY:Choir"]),
    event("choir", ["RECURRENCE-ID;TZID=HKT:20270510T160000", "DTSTART;TZID=HKT:20270511T160000"]),
  ]

  private: List<Text> = [
    fixed_zone("GMT", "+0000"),
    event("call", ["DTSTART;TZID=GMT:20270504T090000", "CLASS:PRIVATE"]),
    event("interview", ["DTSTART;TZID=Asia/Tokyo:20270505T090000", "CLASS:CONFIDENTIAL"]),
  ]

  with_tool(() => {
    expect quiet_run("music.ics --public-only", [("music.ics", public + private)]).0
      == merged_calendar(public)
  })
}

test "if everything is private, the calendar has just its header" with scenarios {
  with_tool(() => {
    expect quiet_run("staff.ics --public-only --title School", [("staff.ics", [staff, review])]).0
      == merged_calendar(["NAME:School", "X-WR-CALNAME:School"])
  })
}

test "--public-only works with decisions" with scenarios {
  hall = event("briefing", ["SEQUENCE:2", "DTSTART:20270420T010000Z", "LOCATION:Hall"])
  files: [(Str, List<Text>)] = [("a.ics", [hall, staff]), ("b.ics", [hall.replace("Hall", "Gym")])]
  with_tool(() => {
    write_file("d.txt", "choose | b.ics | 2 | - | * | briefing\n")
    expect quiet_run("a.ics b.ics --public-only --decisions d.txt", files).1 == """
      No conflicts to settle.

      Decisions:
      - d.txt:1: chose b.ics:3 over a.ics:3

      Notes, which need no action:
      - "Staff meeting" (UID staff) at a.ics:9 is left out: it's private.

      """
  })
}

test "a missing or damaged input changes nothing" with scenarios {
  with_tool(() => {
    write_file("cut.ics", "BEGIN:VCALENDAR\nBEGIN:VEVENT\nUID:a")
    expect run_command("music.ics cut.ics {outputs}")
      == refused("cut.ics:2: this VEVENT has no END, so the file may have been cut short")
    expect run_command("music.ics none.ics {outputs}")
      == refused("none.ics: no such file or folder")
    expect run_command(outputs).exit_code == 2
    expect is_untouched()
  })
}

test "a notice that may only uninvite someone is refused, and cancels nothing" with scenarios {
  with_tool(() => {
    uninvited = event("concert", ["SEQUENCE:2", "ATTENDEE:mailto:b@example.org"])
    write_file("notice.ics", calendar(["VERSION:2.0", "METHOD:CANCEL", uninvited]))
    expect run_command("music.ics notice.ics {outputs}") == refused(
      "notice.ics:4: this VEVENT has an ATTENDEE and no STATUS:CANCELLED, so it may only uninvite attendees"
    )

    expect is_untouched()
  })
}

test "an output never overwrites an input or the other output" with scenarios {
  with_tool(() => {
    for clash in ["-o ./music.ics -r report.txt", "-o all.ics -r ./music.ics"] {
      expect run_command("music.ics {clash}")
        == refused("music.ics: an input can't also be an output")
    }

    for clash in ["-o all.ics -r ./all.ics", "-o new -r new", "-o new -r ./new"] {
      expect run_command("music.ics {clash}") == refused("--out and --report are the same file")
    }

    expect is_untouched() and read_file("music.ics") == calendar([in_hall])
  })
}

test "a report that's refused isn't left under the calendar's new name" with scenarios {
  with_tool(() => {
    expect run_command("music.ics --out new --report ./new")
      == refused("--out and --report are the same file")
    expect read_file("new") is none
  })
}

// Returns each file's contents, and where each link leads.
fn disk_contents() -> Map<Text, List<u8>> {
  var contents = scenarios.main_host().edit_disk(disk => copy disk.files)
  contents["link"] = file_details.link_target("link")
  contents["chain"] = file_details.link_target("chain")
  contents
}

test "however one file is named twice, the run is refused and changes nothing" with scenarios {
  names = ["web/new", "./web/new", "/here/web/../web/new", "site/new", "link", "chain", "web/NEW"]
  out = each(names)
  report = each(names)
  is_there = each(false, true)
  with_tool(() => {
    scenarios.main_host().edit_disk(disk => { disk.ignores_case = true })
    io.make_folders("web")
    if is_there { write_file("web/new", "old calendar") }
    file_details.make_symlink("web", "site")
    file_details.make_symlink("web/new", "link")
    file_details.make_symlink("link", "chain")

    before = disk_contents()
    changes = scenarios.main_host().edit_disk(disk => disk.changes_tried)
    expect run_command("music.ics --out {out} --report {report}")
      == refused("--out and --report are the same file")
    expect disk_contents() == before

    // Nor is the report there for a moment, unless only the disk can tell that the names are one.
    if is_there or (out == "web/NEW") == (report == "web/NEW") {
      expect scenarios.main_host().edit_disk(disk => disk.changes_tried) == changes
    }
  })
}

test "a report that can't be taken back from the calendar's name is no mere refusal"
    with scenarios {
  failing = each(0..12)
  with_tool(() => {
    scenarios.main_host().edit_disk(disk => {
      disk.ignores_case = true
      disk.failing_changes = [failing]
    })

    outcome = run_command("music.ics --out new --report NEW")
    is_hit = scenarios.main_host().edit_disk(disk => disk.changes_tried) > failing
    if is_hit {
      expect outcome.exit_code == 3
    } else {
      expect outcome == refused("--out and --report are the same file") and read_file("new") is none
    }
  })
}

test "if the report can't be saved, the calendar isn't published" with scenarios {
  with_tool(() => {
    expect run_command("music.ics --out all.ics --report none/report.txt").exit_code == 3
    expect is_untouched()
  })
}

test "whatever fails, the calendar is the old one or the new one" with scenarios {
  with_tool(() => {
    // The report is saved by itself, before the calendar, so it has a test of its own below.
    check_all_or_nothing("music.ics {outputs}", ignored_files: ["report.txt"])
  })
}

test "whatever fails, the report is the old one or the new one" with scenarios {
  with_tool(() => check_all_or_nothing("music.ics {outputs}", ignored_files: ["all.ics"]))
}

const school: [u8] = embed "../examples/school.ics"
const exam_board: [u8] = embed "../examples/exam-board.ics"

// These have every part of the format, so a thorough run damages each of them.
test "the examples merge, with one conflict" with scenarios {
  files: [(Str, [u8])] = [("school.ics", school), ("exam-board.ics", exam_board)]
  scenarios.run(main, autostart: false, files: files, () => {
    expect run_command("school.ics exam-board.ics {outputs}")
      == CommandResult { exit_code: 1, stderr: "calmerge: 1 conflict to settle. See report.txt\n" }
    expect read_file("all.ics")?.count("BEGIN:VEVENT") == 4
  })
}

test "both files and the exit code are what a plain model says" (seed: u64) with scenarios {
  options = each("", "--decisions d.txt", "--decisions d.txt --public-only")
  var rng = random.new(seed)
  var drawn = draw_school(edit rng, public_only: options.contains("--public-only"))
  if options.contains("--decisions") { drawn.draw_decisions(edit rng) }
  names = List.filled_by(drawn.files.size, at => "{at + 1}.ics")
  with_tool(() => {
    for at, name in names { write_file(name, drawn.files[at]) }
    if drawn.decisions() is some(lines) { write_file("d.txt", lines.join("\n")) }
    expect run_command("{names.join(" ")} {outputs} {options}").exit_code == drawn.exit_code()
    if drawn.is_refused() {
      expect is_untouched()
    } else {
      drawn.expect_answer(read_file("all.ics") else "", read_file("report.txt") else "")
    }
  })
}

// The office keeps its decisions between runs, so these tests pin whole answers, codes and all.

type Inputs = List<(Text, List<Text>)>

// Returns the exit code and what's printed, with plain line endings.
fn printed(arguments: Str, inputs: Inputs) -> (Int, Text) {
  for (name, parts) in inputs { write_file(name, calendar(["VERSION:2.0"] + parts)) }
  outcome = run_command(arguments)
  (outcome.exit_code, outcome.stdout.replace("\r\n", "\n"))
}

const print_report = "--out all.ics --report /dev/stdout"
const print_calendar = "--out /dev/stdout --report report.txt"

// It meets on Mondays at 8:00, from 3 May on.
fn weekly(uid: Str, lines: [Text] = []) -> Text {
  event(uid, ["DTSTART:20270503T080000Z", "RRULE:FREQ=WEEKLY"] + lines)
}

fn an_hour_later(uid: Str, day: Int, revision: Int, lines: [Text] = []) -> Text {
  id = "RECURRENCE-ID:202705{day}T080000Z"
  event(uid, ["SEQUENCE:{revision}", id, "DTSTART:202705{day}T090000Z"] + lines)
}

const every_conflict: Inputs = [
  (
    "a.ics",
    [
      event("exam", ["DTSTART;TZID=Asia/Tokyo:20270504T090000", "SUMMARY:Exam"]),
      weekly("club", ["SUMMARY:Drop-in"]),
      an_hour_later("club", 10, 1, ["CLASS:PRIVATE", "SUMMARY:Review"]),
      event("fair", ["SEQUENCE:1", cancelled, "SUMMARY:Book fair"]),
      weekly("choir", ["SUMMARY:Choir"]),
      from_then_on(an_hour_later("choir", 10, 1, ["LOCATION:Chapel"])),
      an_hour_later("band", 17, 1, ["SUMMARY:Band"]),
      event("concert", ["DTSTART:20270520T100000Z", "SUMMARY:Concert", "LOCATION:Hall"]),
    ],
  ),
  (
    "b.ics",
    [
      "X-WR-TIMEZONE:Europe/Paris",
      event("trip", ["DTSTART:20270521T090000", "SUMMARY:Trip"]),
      an_hour_later("choir", 10, 2, ["LOCATION:Gym"]),
      event("concert", ["DTSTART:20270520T100000Z", "SUMMARY:Concert", "LOCATION:Gym"]),
    ],
  ),
]

test "every kind of conflict keeps its place in the report, its words and its code" with scenarios {
  arguments = "a.ics b.ics --decisions d.txt --public-only {print_report}"
  report = """
    7 conflicts to settle.

    1. Copies of "Concert" (UID concert) differ, but have the same revision number, 0.
       Published: a.ics:48
       Not published: b.ics:16
         only in a.ics:48: LOCATION:Hall
         only in b.ics:16: LOCATION:Gym
       To settle it, have the right copy sent again with a higher revision number.
       Or add one of these lines to the decisions file:
         choose | a.ics | 0 | - | 9ff8eb8d7fb9 | concert
         choose | b.ics | 0 | - | 9d4634e9de46 | concert

    2. There's a change to the 20270517T080000Z occurrence of "Band" (UID band), but none of the files has its series.
       Published: a.ics:41
       Families' apps may ignore the change, or show it as an extra event.
       To settle it, have the change or its series corrected, or have the change withdrawn.
       Or add one of these lines to the decisions file:
         accept | a.ics | 1 | 20270517T080000Z | 93b9b0bead10 | band
         withdraw | a.ics | 1 | 20270517T080000Z | 93b9b0bead10 | band

    3. The newest change to the 20270510T080000Z occurrence of UID choir replaces one that changed other occurrences too.
       Published: b.ics:9
       Not published: a.ics:34
       Families no longer get the change to those other occurrences.
       To settle it, have the older change withdrawn, or moved to the first of the others.
       Or add this line to the decisions file:
         accept | b.ics | 2 | 20270510T080000Z | 9a3356f202a7 | choir

    4. The event "Book fair" (UID fair) is cancelled, but none of the files gives its start.
       Published: a.ics:22
       Families' apps may reject an event that has no start.
       To settle it, add a file that has the event, or have the cancellation sent with a start.
       Or add this line to the decisions file:
         accept | a.ics | 1 | - | eccf63c3f8ba | fair

    5. There's a private change to the 20270510T080000Z occurrence of "Review" (UID club), so families still see that occurrence as the series has it.
       Left out as private: a.ics:14
       Published series: a.ics:8
       To settle it, have the change sent again as a public one or as a cancellation, with a higher revision number.
       Or add this line to the decisions file:
         accept | a.ics | 1 | 20270510T080000Z | 32163a749438 | club

    6. The time zone Asia/Tokyo is used at a.ics:3, but that calendar doesn't define it.
       The name is published as it is, so families' apps may show the wrong hour.
       To settle it, have the calendar sent again with its time zone definitions.
       Or add this line to the decisions file:
         accept-zone | a.ics | Asia/Tokyo

    7. The time at b.ics:4 has no zone of its own, and relies on its calendar's default, Europe/Paris.
       That calendar's times are published without the default, so apps show them as local time.
       To settle it, have the calendar sent again with a time zone on each event.
       Or add this line to the decisions file:
         accept-zone | b.ics | Europe/Paris

    Notes, which need no action:
    - the 20270510T080000Z occurrence of "Review" (UID club) at a.ics:14 is left out: it's private.

    """

  with_tool(() => {
    write_file("d.txt", "")
    expect printed(arguments, every_conflict) == (1, report)
  })
}

test "decisions that the office has kept still settle every kind of conflict" with scenarios {
  arguments = "a.ics b.ics --decisions d.txt --public-only {print_report}"
  kept = """
    choose | b.ics | 0 | - | 9d4634e9de46 | concert
    withdraw | a.ics | 1 | 20270517T080000Z | 93b9b0bead10 | band
    accept | b.ics | 2 | 20270510T080000Z | 9a3356f202a7 | choir
    accept | a.ics | 1 | - | eccf63c3f8ba | fair
    accept | a.ics | 1 | 20270510T080000Z | 32163a749438 | club
    accept-zone | a.ics | Asia/Tokyo
    accept-zone | b.ics | Europe/Paris

    """

  report = """
    No conflicts to settle.

    Decisions:
    - d.txt:1: chose b.ics:16 over a.ics:48
    - d.txt:2: withdrew a.ics:41
    - d.txt:3: accepted b.ics:9
    - d.txt:4: accepted a.ics:22
    - d.txt:5: accepted a.ics:14
    - d.txt:6: accepted zone Asia/Tokyo in a.ics
    - d.txt:7: accepted zone Europe/Paris in b.ics

    Notes, which need no action:
    - the 20270510T080000Z occurrence of "Review" (UID club) at a.ics:14 is left out: it's private.

    """

  with_tool(() => {
    write_file("d.txt", kept)
    expect printed(arguments, every_conflict) == (0, report)
  })
}

test "every reason why a change doesn't fit keeps its words and its code" with scenarios {
  inputs: Inputs = [
    ("old.ics", [weekly("art"), an_hour_later("art", 10, 0)]),
    (
      "new.ics",
      [
        weekly("art", ["SEQUENCE:1"]),
        weekly("band", [cancelled]),
        an_hour_later("band", 10, 0),
        weekly("chess", ["EXDATE:20270510T080000Z"]),
        an_hour_later("chess", 10, 0),
        weekly("drama"),
        an_hour_later("drama", 11, 0),
        weekly("golf"),
        from_then_on(an_hour_later("golf", 10, 0, [cancelled])),
        an_hour_later("golf", 17, 0),
        weekly("judo"),
        event("judo", [
          "RECURRENCE-ID;TZID=Europe/London:20270510T090000", "DTSTART:20270510T090000Z",
        ]),
      ],
    ),
  ]

  report = """
    7 conflicts to settle.

    1. There's a change to the 20270510T080000Z occurrence of UID art, but it doesn't come with the newest revision of its series.
       Published: old.ics:8
       Published series: new.ics:3
       Families still get the change, though the newer series may have dropped it.
       To settle it, leave out the old export, or have the change sent again with the newer series.
       Or add one of these lines to the decisions file:
         accept | old.ics | 0 | 20270510T080000Z | bdeb087cfcd6 | art
         withdraw | old.ics | 0 | 20270510T080000Z | bdeb087cfcd6 | art

    2. There's a change to the 20270510T080000Z occurrence of UID band, but its series is cancelled.
       Published: new.ics:15
       Families' apps may ignore the change, or show it as an extra event.
       To settle it, have the change or its series corrected, or have the change withdrawn.
       Or add one of these lines to the decisions file:
         accept | new.ics | 0 | 20270510T080000Z | e11bdee20fc1 | band
         withdraw | new.ics | 0 | 20270510T080000Z | e11bdee20fc1 | band

    3. There's a change to the 20270510T080000Z occurrence of UID chess, but its series excludes that date.
       Published: new.ics:27
       Families' apps may ignore the change, or show it as an extra event.
       To settle it, have the change or its series corrected, or have the change withdrawn.
       Or add one of these lines to the decisions file:
         accept | new.ics | 0 | 20270510T080000Z | 1fb72c23ce1c | chess
         withdraw | new.ics | 0 | 20270510T080000Z | 1fb72c23ce1c | chess

    4. There's a change to the 20270511T080000Z occurrence of UID drama, but its series has no occurrence at that time.
       Published: new.ics:38
       Families' apps may ignore the change, or show it as an extra event.
       To settle it, have the change or its series corrected, or have the change withdrawn.
       Or add one of these lines to the decisions file:
         accept | new.ics | 0 | 20270511T080000Z | ec5f37c91f68 | drama
         withdraw | new.ics | 0 | 20270511T080000Z | ec5f37c91f68 | drama

    5. There's a change to the 20270517T080000Z occurrence of UID golf, but its series is cancelled from an earlier occurrence on.
       Published: new.ics:56
       Published cancellation: new.ics:49
       Families' apps may show that occurrence as going ahead.
       To settle it, have the change cancelled or withdrawn, or have the cancellation corrected.
       Or add one of these lines to the decisions file:
         accept | new.ics | 0 | 20270517T080000Z | 672ce3cca7d5 | golf
         withdraw | new.ics | 0 | 20270517T080000Z | 672ce3cca7d5 | golf

    6. There's a change to the 20270510T090000 occurrence of UID judo, but a time zone that's missing or can't be followed hides which occurrence it replaces.
       Published: new.ics:67
       Families' apps may ignore the change, or show it as an extra event.
       To settle it, have the change or its series corrected, or have the change withdrawn.
       Or add one of these lines to the decisions file:
         accept | new.ics | 0 | 20270510T090000 | d9721c4d4ee4 | judo
         withdraw | new.ics | 0 | 20270510T090000 | d9721c4d4ee4 | judo

    7. The time zone Europe/London is used at new.ics:67, but that calendar doesn't define it.
       The name is published as it is, so families' apps may show the wrong hour.
       To settle it, have the calendar sent again with its time zone definitions.
       Or add this line to the decisions file:
         accept-zone | new.ics | Europe/London

    """

  with_tool(() => {
    write_file("d.txt", "")
    expect printed("old.ics new.ics --decisions d.txt {print_report}", inputs) == (1, report)
  })
}

test "long lines are folded between characters, in an alarm too" with scenarios {
  words = "日本語の口頭試験、"
  alarm = "DESCRIPTION:{"a".repeat(61)}"
  sent = event("oral", [
    "DTSTART;VALUE=DATE:20270503",
    "SUMMARY:{words.repeat(4)}🎓",
    "DESCRIPTION:Bring a pencil\\, a\n  rubber and your pass. {"é".repeat(30)}",
    block("VALARM", ["ACTION:DISPLAY", "{alarm}🎓 tomorrow", "TRIGGER:-P1D"]),
  ])

  folded = event("oral", [
    "DTSTART;VALUE=DATE:20270503",
    "SUMMARY:{words.repeat(2)}日本語の\n 口頭試験、{words}🎓",
    "DESCRIPTION:Bring a pencil\\, a rubber and your pass. {"é".repeat(11)}\n {"é".repeat(19)}",
    block("VALARM", ["ACTION:DISPLAY", "{alarm}\n 🎓 tomorrow", "TRIGGER:-P1D"]),
  ])

  title = `Term 3\; exams\, all`
  with_tool(() => {
    expect printed("a.ics --title 'Term 3; exams, all' {print_calendar}", [("a.ics", [sent])])
      == (0, merged_calendar(["NAME:{title}", "X-WR-CALNAME:{title}", folded]))
  })
}

test "once a UID is marked, only what's known to be public is published whole" with scenarios {
  private = "CLASS:PRIVATE"
  tied: List<Text> = ["DTSTART:20270504T080000Z", "SUMMARY:Review"]
  forms: List<Text> = ["DTSTART:20270505T080000Z", cancelled]
  visit = "DTSTART:20270506T080000Z"
  talk = "DTSTART:20270507T080000Z"
  club = weekly("club", ["SEQUENCE:2", "SUMMARY:Drop-in"])
  in_library = an_hour_later("club", 17, 2, ["LOCATION:Library"])
  no_talk = event("talk", ["SEQUENCE:1", talk, cancelled, "CLASS:PUBLIC", "SUMMARY:Careers talk"])
  inputs: Inputs = [
    (
      "a.ics",
      [
        event("tied", tied),
        block("VTODO", ["UID:forms", "SUMMARY:Forms for Tom", private]),
        weekly("club", ["SUMMARY:Drop-in"]),
        weekly("club", ["SEQUENCE:1", private, "SUMMARY:Support for Tom"]),
        an_hour_later("club", 10, 2, ["SUMMARY:Support for Tom"]),
        event("visit", [visit, private, "SUMMARY:Visit to Tom"]),
        event("talk", [talk, private, "SUMMARY:Draft talk"]),
      ],
    ),
    (
      "b.ics",
      [
        event("tied", tied + [private]),
        event("forms", forms + ["SUMMARY:Forms for Tom"]),
        club,
        in_library,
        event("visit", ["SEQUENCE:1", cancelled, "CLASS:PUBLIC"]),
        no_talk,
      ],
    ),
  ]

  no_visit = event("visit", ["SEQUENCE:1", cancelled, visit])
  with_tool(() => {
    expect printed("a.ics b.ics --public-only {print_calendar}", inputs)
      == (1, merged_calendar([club, in_library, no_visit, no_talk, event("forms", forms)]))
  })
}

test "a series with an EXRULE leaves a change its own zone, and the notes keep their order"
    with scenarios {
  start = "DTSTART;TZID=CST:20270503T090000"
  inputs: Inputs = [
    (
      "a.ics",
      [
        china,
        event("oral", [start, "RRULE:FREQ=WEEKLY", "EXRULE:FREQ=YEARLY", "SUMMARY:Oral"]),
        event("lab", [start, "RRULE:FREQ=HOURLY"]),
        event("lab", [
          "RECURRENCE-ID;TZID=CST:20270503T110000", "DTSTART;TZID=CST:20270503T113000",
        ]),
      ],
    ),
    (
      "b.ics",
      [
        chicago,
        event("oral", [
          "RECURRENCE-ID;TZID=CST:20270510T090000", "DTSTART;TZID=CST:20270510T100000",
        ]),
      ],
    ),
    (
      "c.ics",
      [
        fixed_zone("CST-B", "+0100"),
        event("trip", ["DTSTART;TZID=CST-B:20270512T090000"]),
        block("VFREEBUSY", ["UID:busy"]),
      ],
    ),
  ]

  report = """
    1 conflict to settle.

    1. There's a change to the 20270510T090000 occurrence of UID oral, but its series has no occurrence at that time.
       Published: b.ics:11
       Families' apps may ignore the change, or show it as an extra event.
       To settle it, have the change or its series corrected, or have the change withdrawn.

    Notes, which need no action:
    - More than one time zone is called CST. The one at b.ics:3 is published as CST-C.
    - The change to the 20270503T110000 occurrence of UID lab at a.ics:23 is published unchecked, because its series' dates couldn't be worked out.
    - The VFREEBUSY at c.ics:15 is left out: it's no event, to-do or journal entry.

    """

  with_tool(() => {
    expect printed("a.ics b.ics c.ics {print_report}", inputs) == (1, report)
  })
}

test "a run that's refused or can't save its report prints no calendar" with scenarios {
  with_tool(() => {
    write_file("a.ics", calendar([an_hour_later("band", 17, 1)]))
    line = "a.ics | 1 | 20270517T080000Z | * | band\n"
    write_file("d.txt", "withdraw | {line}accept | {line}")
    expect run_command("a.ics --decisions d.txt {print_calendar}")
      == refused("d.txt:1 and d.txt:2 withdraw and accept one change")

    write_file("a.ics", calendar([weekly("club")]))
    unsaved = run_command("a.ics --out /dev/stdout --report missing/report.txt")
    expect unsaved.exit_code == 3 and unsaved.stdout == ""
    expect unsaved.stderr.contains("missing/report.txt")
  })
}
