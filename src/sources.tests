import ./samples { block, calendar, event, fixed_zone }

fn read(file: Str) -> Sources {
  var sources = Sources {}
  sources.add_file("a.ics", file)
  sources
}

test "every calendar in a file is read, and an alarm's identifier isn't its event's" {
  alarm = block("VALARM", ["UID:alarm", "SEQUENCE:7"])
  sources = read(
    calendar([block("VEVENT", [alarm, `UID:a\,b`]), block("VFREEBUSY", [])])
      + calendar([block("VTODO", ["UID:c", "SEQUENCE:012", "RECURRENCE-ID:19700101"])])
  )

  expect sources.entries.map(each => (each.place.line, copy each.uid, each.revision))
    == [(2, "a,b", 0), (13, "c", 12)]
  expect sources.entries.map(each => each.replaces) == [none, Time { seconds: 0, frame: :all_day }]
  expect sources.skipped == [Skipped { place: Place { file: "a.ics", line: 9 }, name: "VFREEBUSY" }]
}

test "two exports with byte-order marks can be joined into one file" {
  exports = ["a", "b"].map(uid => "\u{feff}" + calendar([event(uid, [])]))
  expect refusal(exports.join("")) == "accepted"
}

data Export { has_mark: Bool, has_blank_lines: Bool, has_returns: Bool, is_folded: Bool }

// A mark that's part of the text has to stay, even just after a fold.
fn Export.text(self) -> Text {
  var text = calendar([event(if @is_folded { "a\n \u{feff}b" } else { "a\u{feff}b" }, [])])
  if @has_blank_lines { text = "\n{text}\n" }
  if @has_returns { text = text.replace("\n", "\r\n") }
  if @has_mark { "\u{feff}{text}" } else { text }
}

test "files that can be read alone can be read joined" (first: Export, rest: List<Export>) {
  files = ([first] + rest).map(export => export.text())
  expect read(files.join("")).entries.map(entry => copy entry.uid)
    == List<Text>.filled(files.size, "a\u{feff}b")
}

test "a cancellation notice cancels its events" {
  confirmed = event("a", ["STATUS:CONFIRMED"])
  expect read(calendar(["METHOD:CANCEL", confirmed])).entries[0].is_cancelled()
  expect not read(calendar([each("METHOD:PUBLISH", "METHOD:request"), confirmed])).entries[0]
    .is_cancelled()
}

fn refusal(file: Str) -> Text {
  _ = read(file) catch e { return "{e.line}: {e.reason}" }
  "accepted"
}

test "an entry is only cancelled if it says so, or is in a notice and names no attendee" {
  kind = each("VEVENT", "VTODO", "VJOURNAL")
  method = each("METHOD:CANCEL", "method:cancel", "METHOD:REQUEST", "VERSION:2.0")
  invited = "ATTENDEE:mailto:a@example.org"
  in_alarm = block("VALARM", [invited, "STATUS:CANCELLED"])
  attendee = each("", invited, "attendee;CN=B:mailto:b@example.org", in_alarm, in_alarm + invited)
  status = each("", "STATUS:CONFIRMED", "STATUS:CANCELLED", "status:cancelled")
  file = calendar([method, event("other", []), block(kind, ["UID:a", attendee, status])])

  is_notice = method is "METHOD:CANCEL" | "method:cancel"
  says_so = status is "STATUS:CANCELLED" | "status:cancelled"
  if is_notice and not says_so and attendee != "" and attendee != in_alarm {
    expect refusal(file)
      == "6: this {kind} has an ATTENDEE and no STATUS:CANCELLED, so it may only uninvite attendees"
  } else {
    expect read(file).entries[1].is_cancelled() == (is_notice or says_so)
  }
}

test "a notice with attendees is accepted if any of its statuses is CANCELLED" {
  entry = event("a", ["ATTENDEE:mailto:a@example.org", "STATUS:CONFIRMED", "STATUS:CANCELLED"])
  expect read(calendar(["METHOD:CANCEL", entry])).entries[0].is_cancelled()
}

test "an event is refused if it can't be matched or ranked" {
  expect refusal(calendar([block("VEVENT", [each("SUMMARY:a", "UID:")])]))
    == "2: this VEVENT has no UID"
  expect refusal(calendar([event("a", ["UID:b"])])) == "2: this VEVENT has more than one UID"
  expect refusal(calendar([event("a", ["RECURRENCE-ID:Monday"])]))
    == "2: this VEVENT has a RECURRENCE-ID that isn't a time: Monday"

  number = each("", "-1", "two", "1.5", "99999999999999999999")
  expect refusal(calendar([event("a", ["SEQUENCE:{number}"])]))
    == "2: this VEVENT has a SEQUENCE that isn't a revision number: {number}"
}

test "an event that's nested too deep to be merged is refused, and not lost" {
  parent = each("VCALENDAR", "VEVENT", "VTIMEZONE", "X-FOLDER")
  nested = block(parent, ["UID:b", "TZID:CST", event("a", [])])
  expect refusal(calendar([nested])) == "5: this VEVENT is nested in the {parent} on line 2"
  expect refusal(calendar([block("X-FOLDER", [nested])])).contains("this VEVENT is nested in")
}

test "a time zone that's nested in an event is refused, and not published under a name that's taken" {
  expect refusal(calendar([event("a", [fixed_zone("CST", "-0600")])]))
    == "4: this VTIMEZONE is nested in the VEVENT on line 2"
}

test "a file is refused if it isn't a calendar" {
  expect refusal("\n") == "1: the file is empty"
  expect refusal(event("a", [])) == "1: this VEVENT isn't inside a VCALENDAR"
  expect refusal(calendar(["VERSION:1.0"]))
    == "1: this VCALENDAR is in the old vCalendar 1.0 format"
  expect refusal(calendar(["METHOD:REPLY"]))
    == "1: this VCALENDAR is a scheduling message (METHOD:REPLY), and not a calendar"
}
