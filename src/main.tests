// These tests run the real main on a simulated machine.
import file_details
import io
import random
import server/scenarios { CommandResult, check_all_or_nothing, read_file, run_command, write_file }
import ./plain_merge { conflicts_in, draw_school }
import ./samples { block, calendar, event, fixed_zone, merged_calendar }

const in_hall = event("concert", ["SEQUENCE:1", "LOCATION:Hall"])
const in_gym = event("concert", ["SEQUENCE:1", "LOCATION:Gym"])
const outputs = "--out all.ics --report report.txt"

fn with_tool(scene: fn()) {
  music = calendar([in_hall])
  office = calendar([in_gym])
  files: [(Str, [u8])] = [
    ("music.ics", music),
    ("office.ics", office),
    ("all.ics", "old calendar"),
    ("report.txt", "old report"),
  ]

  scenarios.run(main, autostart: false, files: files, scene)
}

fn refused(message: Str) -> CommandResult {
  CommandResult { exit_code: 2, stderr: "calmerge: {message}\n" }
}

fn is_untouched() -> Bool {
  read_file("all.ics") == "old calendar" and read_file("report.txt") == "old report"
}

test "a run with no conflicts writes both files quietly" with scenarios {
  with_tool(() => {
    expect run_command("music.ics music.ics {outputs} --title School") == CommandResult {}
    expect read_file("all.ics")
      == merged_calendar(["NAME:School", "X-WR-CALNAME:School", in_hall]).replace("\n", "\r\n")
    expect read_file("report.txt") == "No conflicts to settle.\n"
  })
}

test "a conflict exits with 1, and the earlier file's copy is published" with scenarios {
  with_tool(() => {
    expect run_command("office.ics music.ics {outputs}")
      == CommandResult { exit_code: 1, stderr: "calmerge: 1 conflict to settle. See report.txt\n" }
    expect read_file("all.ics") == merged_calendar([in_gym]).replace("\n", "\r\n")
    expect read_file("report.txt") is some(text) and text.contains("Not published: music.ics:2")
  })
}

const choose_gym = "choose | office.ics | 1 | - | * | concert\n"
const deciding = "music.ics office.ics --decisions d.txt"

test "a run whose conflicts are all settled exits with 0" with scenarios {
  with_tool(() => {
    write_file("d.txt", "\u{feff}# Settled by phone\r\n\r\n{choose_gym}")

    // A file that's given twice has its decisions followed once.
    expect run_command("{deciding} office.ics {outputs}") == CommandResult {}
    expect read_file("all.ics") == merged_calendar([in_gym]).replace("\n", "\r\n")
    expect read_file("report.txt")
      == "No conflicts to settle.\n\nDecisions:\n- d.txt:3: chose office.ics:2 over music.ics:2\n"
  })
}

test "a decisions file that's missing, malformed, at odds or an output changes nothing"
    with scenarios {
  with_tool(() => {
    expect run_command("{deciding} {outputs}") == refused("d.txt: no such file or folder")

    write_file("d.txt", "{choose_gym}the gym\n")
    expect run_command("{deciding} {outputs}")
      == refused("d.txt:2: expected choose, withdraw, accept or accept-zone")

    write_file("d.txt", "{choose_gym}\n{choose_gym.replace("office", "music")}")
    expect run_command("{deciding} {outputs}")
      == refused("d.txt:1 and d.txt:3 choose copies that differ")

    write_file("d.txt", choose_gym)
    for clash in ["-o ./d.txt -r report.txt", "-o all.ics -r ./d.txt"] {
      expect run_command("{deciding} {clash}") == refused("d.txt: an input can't also be an output")
    }

    expect is_untouched() and read_file("d.txt") == choose_gym
  })
}

test "a second decisions file is refused, and neither is passed over" with scenarios {
  with_tool(() => {
    write_file("d.txt", choose_gym)
    write_file("spring.txt", "# None yet\n")
    second = each("--decisions spring.txt", "--decisions=spring.txt", "--decisions d.txt")
    outcome = run_command("{deciding} {outputs} {second}")
    expect outcome.exit_code == 2 and outcome.stderr.contains("--decisions")
    expect is_untouched()
  })
}

test "a title or an input that's called --decisions isn't a second decisions file" with scenarios {
  with_tool(() => {
    write_file("d.txt", choose_gym)
    write_file("--decisions", calendar([]))
    expect run_command("{deciding} {outputs} --title=--decisions -- --decisions")
      == CommandResult {}
  })
}

// Returns the calendar, with plain line endings, and the report of a run that has no conflicts.
fn quiet_run(arguments: Str, files: [(Str, List<Text>)]) -> (Text, Text) {
  for (name, parts) in files { write_file(name, calendar(["VERSION:2.0"] + parts)) }
  expect run_command("{arguments} {outputs}") == CommandResult {}
  (some(merged), some(findings)) =
    (read_file("all.ics"), read_file("report.txt")) else panic("both were there before")
  (merged.replace("\r\n", "\n"), findings)
}

const notes_only = "No conflicts to settle.\n\nNotes, which need no action:\n"

const staff = event("staff", [
  "DTSTART:20270421T080000Z",
  "SUMMARY:Staff meeting",
  "CLASS:PRIVATE",
  block("VALARM", ["ACTION:DISPLAY", "DESCRIPTION:Bring the reports", "TRIGGER:-PT15M"]),
])

const review = event("review", [
  "DTSTART:20270422T080000Z",
  "CLASS:CONFIDENTIAL",
  "DESCRIPTION:Safeguarding review",
  "ATTENDEE:mailto:parent@example.org",
])

test "private events are left out and noted, but only with --public-only" with scenarios {
  sports = event("sports", ["DTSTART:20270420T010000Z", "SUMMARY:Sports day", "LOCATION:Field"])
  concert = event("concert", ["DTSTART:20270423T100000Z", "SUMMARY:Concert", "CLASS:PUBLIC"])
  all: List<Text> = [sports, staff, review, concert]
  with_tool(() => {
    (merged, findings) = quiet_run("school.ics --public-only", [("school.ics", all)])
    expect merged == merged_calendar([sports, concert])
    expect findings == notes_only + """
      - "Staff meeting" (UID staff) at school.ics:9 is left out: it's private.
      - UID review at school.ics:20 is left out: it's private.

      """

    expect quiet_run("school.ics", []) == (merged_calendar(all), "No conflicts to settle.\n")
  })
}

test "private to-dos and journal entries are noted too, after the other notes" with scenarios {
  alarm: List<Text> = ["CLASS:PRIVATE", "ACTION:DISPLAY", "DESCRIPTION:Pack lunch", "TRIGGER:-P1D"]
  all: List<Text> = [
    "BEGIN:VEVENT\nUID:fair\nDTSTART:20270501T010000Z\nSUMMARY:Book fair\nclass: public \nEND:VEVENT",
    event("trip", ["DTSTART:20270502T010000Z", "SUMMARY:Trip", block("VALARM", alarm)]),
    block("VTODO", ["UID:marks", "SUMMARY:Enter marks", "class:private"]),
    block("VJOURNAL", ["UID:minutes", "SUMMARY:Minutes", "CLASS:X-STAFF"]),
    block("VFREEBUSY", ["UID:busy"]),
  ]

  with_tool(() => {
    expect quiet_run("office.ics --public-only", [("office.ics", all)]).1 == notes_only + """
      - The VFREEBUSY at office.ics:30 is left out: it's no event, to-do or journal entry.
      - "Enter marks" (UID marks) at office.ics:20 is left out: it's private.
      - "Minutes" (UID minutes) at office.ics:25 is left out: it's private.

      """
  })
}

test "private events take their time zones with them" with scenarios {
  public: List<Text> = [
    fixed_zone("HKT", "+0800"),
    event("choir", ["DTSTART;TZID=HKT:20270503T160000", "RRULE:FREQ=WEEKLY", "SUMMARY:Choir"]),
    event("choir", ["RECURRENCE-ID;TZID=HKT:20270510T160000", "DTSTART;TZID=HKT:20270511T160000"]),
  ]

  private: List<Text> = [
    fixed_zone("GMT", "+0000"),
    event("call", ["DTSTART;TZID=GMT:20270504T090000", "CLASS:PRIVATE"]),
    event("interview", ["DTSTART;TZID=Asia/Tokyo:20270505T090000", "CLASS:CONFIDENTIAL"]),
  ]

  with_tool(() => {
    expect quiet_run("music.ics --public-only", [("music.ics", public + private)]).0
      == merged_calendar(public)
  })
}

test "if everything is private, the calendar has just its header" with scenarios {
  with_tool(() => {
    expect quiet_run("staff.ics --public-only --title School", [("staff.ics", [staff, review])]).0
      == merged_calendar(["NAME:School", "X-WR-CALNAME:School"])
  })
}

test "--public-only works with decisions" with scenarios {
  hall = event("briefing", ["SEQUENCE:2", "DTSTART:20270420T010000Z", "LOCATION:Hall"])
  files: [(Str, List<Text>)] = [("a.ics", [hall, staff]), ("b.ics", [hall.replace("Hall", "Gym")])]
  with_tool(() => {
    write_file("d.txt", "choose | b.ics | 2 | - | * | briefing\n")
    expect quiet_run("a.ics b.ics --public-only --decisions d.txt", files).1 == """
      No conflicts to settle.

      Decisions:
      - d.txt:1: chose b.ics:3 over a.ics:3

      Notes, which need no action:
      - "Staff meeting" (UID staff) at a.ics:9 is left out: it's private.

      """
  })
}

test "a missing or damaged input changes nothing" with scenarios {
  with_tool(() => {
    write_file("cut.ics", "BEGIN:VCALENDAR\nBEGIN:VEVENT\nUID:a")
    expect run_command("music.ics cut.ics {outputs}")
      == refused("cut.ics:2: this VEVENT has no END, so the file may have been cut short")
    expect run_command("music.ics none.ics {outputs}")
      == refused("none.ics: no such file or folder")
    expect run_command(outputs).exit_code == 2
    expect is_untouched()
  })
}

test "a notice that may only uninvite someone is refused, and cancels nothing" with scenarios {
  with_tool(() => {
    uninvited = event("concert", ["SEQUENCE:2", "ATTENDEE:mailto:b@example.org"])
    write_file("notice.ics", calendar(["VERSION:2.0", "METHOD:CANCEL", uninvited]))
    expect run_command("music.ics notice.ics {outputs}") == refused(
      "notice.ics:4: this VEVENT has an ATTENDEE and no STATUS:CANCELLED, so it may only uninvite attendees"
    )

    expect is_untouched()
  })
}

test "an output never overwrites an input or the other output" with scenarios {
  with_tool(() => {
    for clash in ["-o ./music.ics -r report.txt", "-o all.ics -r ./music.ics"] {
      expect run_command("music.ics {clash}")
        == refused("music.ics: an input can't also be an output")
    }

    for clash in ["-o all.ics -r ./all.ics", "-o new -r new", "-o new -r ./new"] {
      expect run_command("music.ics {clash}") == refused("--out and --report are the same file")
    }

    expect is_untouched() and read_file("music.ics") == calendar([in_hall])
  })
}

test "a report that's refused isn't left under the calendar's new name" with scenarios {
  with_tool(() => {
    expect run_command("music.ics --out new --report ./new")
      == refused("--out and --report are the same file")
    expect read_file("new") is none
  })
}

// Returns each file's contents, and where each link leads.
fn disk_contents() -> Map<Text, List<u8>> {
  var contents = scenarios.main_host().edit_disk(disk => copy disk.files)
  contents["link"] = file_details.link_target("link")
  contents["chain"] = file_details.link_target("chain")
  contents
}

test "however one file is named twice, the run is refused and changes nothing" with scenarios {
  names = ["web/new", "./web/new", "/here/web/../web/new", "site/new", "link", "chain", "web/NEW"]
  out = each(names)
  report = each(names)
  is_there = each(false, true)
  with_tool(() => {
    scenarios.main_host().edit_disk(disk => { disk.ignores_case = true })
    io.make_folders("web")
    if is_there { write_file("web/new", "old calendar") }
    file_details.make_symlink("web", "site")
    file_details.make_symlink("web/new", "link")
    file_details.make_symlink("link", "chain")

    before = disk_contents()
    changes = scenarios.main_host().edit_disk(disk => disk.changes_tried)
    expect run_command("music.ics --out {out} --report {report}")
      == refused("--out and --report are the same file")
    expect disk_contents() == before

    // Nor is the report there for a moment, unless only the disk can tell that the names are one.
    if is_there or (out == "web/NEW") == (report == "web/NEW") {
      expect scenarios.main_host().edit_disk(disk => disk.changes_tried) == changes
    }
  })
}

test "a report that can't be taken back from the calendar's name is no mere refusal"
    with scenarios {
  failing = each(0..12)
  with_tool(() => {
    scenarios.main_host().edit_disk(disk => {
      disk.ignores_case = true
      disk.failing_changes = [failing]
    })

    outcome = run_command("music.ics --out new --report NEW")
    is_hit = scenarios.main_host().edit_disk(disk => disk.changes_tried) > failing
    if is_hit {
      expect outcome.exit_code == 3
    } else {
      expect outcome == refused("--out and --report are the same file") and read_file("new") is none
    }
  })
}

test "if the report can't be saved, the calendar isn't published" with scenarios {
  with_tool(() => {
    expect run_command("music.ics --out all.ics --report none/report.txt").exit_code == 3
    expect is_untouched()
  })
}

test "whatever fails, the calendar is the old one or the new one" with scenarios {
  with_tool(() => {
    // The report is saved by itself, before the calendar, so it has a test of its own below.
    check_all_or_nothing("music.ics {outputs}", ignored_files: ["report.txt"])
  })
}

test "whatever fails, the report is the old one or the new one" with scenarios {
  with_tool(() => check_all_or_nothing("music.ics {outputs}", ignored_files: ["all.ics"]))
}

const school: [u8] = embed "../examples/school.ics"
const exam_board: [u8] = embed "../examples/exam-board.ics"

// These have every part of the format, so a thorough run damages each of them.
test "the examples merge, with one conflict" with scenarios {
  files: [(Str, [u8])] = [("school.ics", school), ("exam-board.ics", exam_board)]
  scenarios.run(main, autostart: false, files: files, () => {
    expect run_command("school.ics exam-board.ics {outputs}")
      == CommandResult { exit_code: 1, stderr: "calmerge: 1 conflict to settle. See report.txt\n" }
    expect read_file("all.ics")?.count("BEGIN:VEVENT") == 4
  })
}

test "with decisions too, a run is refused or exits as the plain model says" (seed: u64)
    with scenarios {
  var rng = random.new(seed)
  option = each("", " --public-only")
  var drawn = draw_school(edit rng, public_only: option != "")
  drawn.draw_decisions(edit rng)
  names = List.filled_by(drawn.files.size, at => "{at + 1}.ics")
  with_tool(() => {
    for at, name in names { write_file(name, drawn.files[at]) }
    write_file("d.txt", drawn.decisions().join("\n"))
    exit_code = run_command("{names.join(" ")} --decisions d.txt {outputs}{option}").exit_code
    if drawn.is_refused() {
      expect exit_code == 2 and is_untouched()
    } else {
      expect exit_code == if drawn.conflicts().is_empty() { 0 } else { 1 }
      expect read_file("all.ics") == drawn.calendar().replace("\n", "\r\n")
    }
  })
}

test "both files and the exit code are what a plain model says" (seed: u64) with scenarios {
  var rng = random.new(seed)
  drawn = draw_school(edit rng)
  names = List.filled_by(drawn.files.size, at => "{at + 1}.ics")
  with_tool(() => {
    for at, name in names { write_file(name, drawn.files[at]) }
    exit_code = run_command("{names.join(" ")} {outputs}").exit_code
    expect exit_code == if drawn.conflicts().is_empty() { 0 } else { 1 }
    expect read_file("all.ics") == drawn.calendar().replace("\n", "\r\n")
    expect conflicts_in(read_file("report.txt") else "") == drawn.conflicts()
  })
}
