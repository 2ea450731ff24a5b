import ./component { Invalid }
import ./merge
import ./plain_app { reading_of }
import ./report { Report }
import ./samples {
  block, calendar, calendar_of, chicago, china, event, fixed_zone, merge_of, sources_of,
}

// Returns the zones and the events of these calendars, with the zones' published names.
fn renamed(calendars: [Text]) -> Text {
  var zones = Zones.new(), events = List<Component>(), used = Set<ZoneId>()
  for parsed in component.parse(calendars.join("")) {
    scope = zones.define(parsed, "a.ics")
    for child in parsed.children.filter(child => child.name == "VEVENT") {
      var bound = child
      zones.bind(edit bound, scope, Place { file: "a.ics", line: child.line })
      used.add_all(used_by(bound))
      events.push(bound)
    }
  }

  names = zones.published_names(used)
  var file = ""
  for definition in zones.definitions(names) { definition.write(edit file) }
  for edit each in events {
    rename(edit each, names)
    each.write(edit file)
  }

  file.replace("\r", "")
}

fn exam(zone: Str) -> Text { event("exam", ["DTSTART;TZID={zone}:20270301T090000"]) }

test "different zones of one name are kept apart, in every property and in alarms" {
  uses = ["CST", "CST-B"].map(name => {
    event("b", [
      "EXDATE;TZID={name}:20270308T090000",
      "LOCATION:CST",
      block("VALARM", ["X-SNOOZE;TZID={name}:20270301T080000"]),
    ])
  })

  expect renamed([calendar([china, exam("CST")]), calendar([uses[0], chicago])])
    == china + fixed_zone("CST-B", "-0600") + exam("CST") + uses[1]
}

test "a second Etc/GMT isn't given the name of a real zone that's two hours away" {
  first = fixed_zone("Etc/GMT", "+0000")
  second = first.replace("1970", "1601")
  expect renamed([calendar([first, exam("Etc/GMT")]), calendar([second, exam("Etc/GMT")])])
    == first + second.replace("GMT", "GMT-B") + exam("Etc/GMT") + exam("Etc/GMT-B")
}

test "names that differ only in case are one name" {
  expect renamed([
    calendar([china, exam("CST")]),
    calendar([fixed_zone("cst", "-0600"), exam("cst")]),
  ]) == china + fixed_zone("cst-B", "-0600") + exam("CST") + exam("cst-B")
  expect renamed([calendar([china, exam("cst")])]) == china + exam("CST")
}

test "a name that could mean two of its calendar's zones is left undefined" {
  other = fixed_zone("Cst", "-0600")
  expect renamed([calendar([china, other, exam("cst")])]) == exam("cst")
  expect renamed([calendar([china, other, exam("Cst")])]) == other + exam("Cst")
}

test "an empty VTIMEZONE neither respells a name nor clashes with a definition" {
  empty = block("VTIMEZONE", ["TZID:CST"])
  expect renamed([calendar([empty, exam("cst")])]) == exam("cst")
  expect renamed([calendar([empty, china, exam("CST")])]) == china + exam("CST")
}

test "a definition is kept even if this program can't read its offset" {
  odd = fixed_zone("CST", "+08:00")
  expect renamed([calendar([odd, exam("CST")])]) == odd + exam("CST")
}

test "the same zone is written once, whatever its own headers say" {
  again = china.replace("TZID:CST", "TZID:CST\nTZURL:https://zones.example/cst")
  expect renamed([calendar([china, exam("CST")]), calendar([again, again, exam(`"CST"`)])])
    == china + exam("CST") + exam(`"CST"`)
}

test "a zone that nothing uses is left out, and takes no name" {
  expect renamed([calendar([china]), calendar([chicago, exam("CST")])]) == chicago + exam("CST")
}

test "a name that a calendar doesn't define never gets another calendar's definition" {
  expect renamed([calendar([china, exam("CST")]), calendar([exam("CST")])])
    == fixed_zone("CST-B", "+0800") + exam("CST-B") + exam("CST")
}

test "a name is escaped in its definition and quoted where it's used" {
  east = fixed_zone(`(UTC) A\, B`, "+0100")
  user = exam(`"(UTC) A, B"`)
  expect renamed([calendar([east, user]), calendar([fixed_zone(`(UTC) A\, B`, "-0100"), user])])
    == east + fixed_zone(`(UTC) A\, B-B`, "-0100") + user + exam(`"(UTC) A, B-B"`)
}

test "a calendar is refused if there's no telling what a name means" {
  expect renamed([calendar([china, chicago])]) fails Invalid { line: 10, .. }
  expect renamed([calendar([block("VTIMEZONE", [])])]) fails Invalid { line: 2, .. }
}

table Spelling | text: Str {
  cst          | "CST"
  lower        | "cst"
  lower_letter | "cst-b"
  lettered     | "CST-B"
  greenwich    | "Etc/GMT"
  gmt          | "GMT"
  utc          | "UTC"
}

type Definition = missing | empty | no_offset | east | west

// A file with one exam.
data Sender { zone: Spelling, definition: Definition, is_defined_in_capitals: Bool }

fn Sender.file(self, uid: Int) -> Text {
  name: Text = if @is_defined_in_capitals { @zone.text.upper_ascii() } else { @zone.text }
  start = event("{uid}", ["DTSTART;TZID={@zone.text}:20270301T090000"])
  calendar(match @definition {
    :missing => [start]
    :empty => [block("VTIMEZONE", ["TZID:{name}", "X-LIC-LOCATION:Place {uid}"]), start]
    :no_offset => [block("VTIMEZONE", ["TZID:{name}", block("STANDARD", ["TZNAME:S"])]), start]
    :east => [fixed_zone(name, "+0800"), start]
    :west => [start, fixed_zone(name, "-0600")]
  })
}

test "no definition changes another file's event, wherever it's put" {
  inside = each("VEVENT", "VTODO", "VTIMEZONE", "X-FOLDER")
  deeper = each(chicago, block("VALARM", [chicago]), block("DAYLIGHT", [chicago]))
  parent = block(inside, ["UID:b", "TZID:Z", block("STANDARD", ["TZOFFSETTO:+0100"]), deeper])
  own = calendar([china, exam("CST")])
  other = calendar([parent, event("c", ["DTSTART;TZID=Z:20270301T090000"])])

  // A file that's refused changes nothing.
  input = sources_of([own, other]) catch Invalid { .. } { sources_of([own]) }
  output = calendar_of(merge.merge(input))
  expect reading_of("exam", output) == reading_of("exam", own)
}

test "an app reads each event as it did in its own file, and the office is told of any guess" (
  senders: List<Sender>,
) {
  files = List.filled_by(senders.size, at => senders[at].file(at))
  merged = merge_of(files)
  output = calendar_of(merged)
  findings = Report(merged).text()
  for at, file in files {
    sent = reading_of("{at}", file)
    expect reading_of("{at}", output) == sent
    expect findings.contains("is used at {at + 1}.ics:") == (sent is :guess(_))
  }
}
