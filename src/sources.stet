// Reads the calendars that are to be merged.

import ./component { Component, Invalid, Place }
import ./details { Detail }
import ./property { Property }
import ./times { Time }
import ./zones { Scope, Zones }

// An event, a to-do or a journal entry, as one calendar has it.
pub data Entry {
  place: Place,
  uid: Text,
  revision: Int,

  // The RECURRENCE-ID, if this is a change to one occurrence of a repeating series.
  // Merging puts it in a standard form, while the body keeps it as it was written.
  replaces: Time?,

  // Merging copies entries freely, so they share their lines.
  body: Frozen<Component>,

  // Its calendar's X-WR-TIMEZONE, in which some apps read the times that have no zone.
  default_zone: Text? = none,

  // Which VCALENDAR it's in, counting through all the files.
  calendar: Int = 0,
}

// A component of some other kind, which isn't merged.
pub data Skipped { place: Place, name: Text }

pub data Sources {
  entries: List<Entry> = [],
  skipped: List<Skipped> = [],
  zones: Zones = Zones.new(),
  calendar_count: Int = 0,
}

pub fn Sources.add_file(edit self, file: Str, contents: [u8]) {
  // Every calendar in the file is added.
  claim before Sources.add_calendar(_, _, calendar) {
    last component.parse(parsed) returned calendars
      and parsed == contents
      and calendars.get(Sources.add_calendar.calls.size) == calendar
  }

  claim if succeeds {
    last component.parse returned calendars
      and Sources.add_calendar.calls.size == calendars.size
      and Sources.add_calendar never failed
  }

  calendars = component.parse(contents)
  if calendars.is_empty() { fail Invalid { line: 1, reason: "the file is empty" } }
  for calendar in take calendars { @add_calendar(file, calendar) }
}

fn Sources.add_calendar(edit self, file: Str, take calendar: Component) {
  // Every event, to-do and journal entry in it is added, in order, and the earlier ones are kept.
  spec children = (old calendar).children
  claim if succeeds { are_added(children, old @entries, @entries) }

  if calendar.name != "VCALENDAR" { fail calendar.invalid("isn't inside a VCALENDAR") }
  if calendar.first("VERSION") is some(version) and version.value.trim() == "1.0" {
    fail calendar.invalid("is in the old vCalendar 1.0 format")
  }

  cancels_all = has_cancel_method(calendar)
  default_zone = calendar.first("X-WR-TIMEZONE")?.unescaped()
  scope = @zones.define(calendar, file)
  @calendar_count += 1
  for at, child in take calendar.children {
    invariant are_added(children[..at], old @entries, @entries)

    check_nesting(child)
    place = Place { file, line: child.line }
    if is_entry(child) {
      var entry = read_entry(child, place, edit @zones, scope)
      entry.default_zone = default_zone
      entry.calendar = @calendar_count
      if cancels_all { entry.cancel() }
      proof one_more(children[..at], children[at], old @entries, @entries, entry)
      @entries.push(entry)
    } else if child.name != "VTIMEZONE" {
      @skipped.push(Skipped { place, name: child.name })
    }
  }
}

// An entry is known here by the line on which it begins.
spec fn are_added(children: [Component], before: [Entry], after: [Entry]) -> Bool {
  before.is_prefix_of(after)
    and after[before.size..].map(entry => entry.place.line)
      == children.filter(child => is_entry(child)).map(child => child.line)
}

proof fn one_more(
  children: [Component],
  child: Component,
  before: [Entry],
  after: [Entry],
  entry: Entry,
) {
  require are_added(children, before, after), is_entry(child), entry.place.line == child.line
  claim are_added(children + [child], before, after + [entry])
}

fn is_entry(part: Component) -> Bool { part.name is "VEVENT" | "VTODO" | "VJOURNAL" }

// An entry or a zone inside another component would be left out with its parent, or published
// without being matched or kept apart.
fn check_nesting(parent: Component) {
  for child in parent.children {
    check_nesting(child)
    if is_entry(child) or child.name == "VTIMEZONE" {
      fail child.invalid("is nested in the {parent.name} on line {parent.line}")
    }
  }
}

// Fails for a message such as a reply, whose events are only fragments of the real ones.
fn has_cancel_method(calendar: Component) -> Bool {
  method = calendar.only("METHOD") else return false
  match method.value.trim().upper_ascii() {
    "PUBLISH" | "REQUEST" => false
    "CANCEL" => true
    else => fail calendar.invalid("is a scheduling message ({method.line()}), and not a calendar")
  }
}

fn read_entry(take body: Component, place: Place, edit all_zones: Zones, scope: Scope) -> Entry {
  claim if succeeds { result.place == place }

  all_zones.bind(edit body, scope, place)
  uid = body.only("UID")?.unescaped() else ""
  if uid.is_blank() { fail body.invalid("has no UID") }
  Entry {
    place,
    uid,
    revision: revision_of(body),
    replaces: recurrence_id_of(body),
    body: Frozen.of(body),
  }
}

fn revision_of(body: Component) -> Int {
  sequence = body.only("SEQUENCE") else return 0
  if sequence.value.trim().to_int() is some(number) and number >= 0 { return number }
  fail body.invalid("has a SEQUENCE that isn't a revision number: {sequence.value}")
}

fn recurrence_id_of(body: Component) -> Time? {
  id = try body.only("RECURRENCE-ID")
  replaced = times.parse(id.value, id.zone)
  if replaced is none {
    fail body.invalid("has a RECURRENCE-ID that isn't a time: {id.value}")
  }

  replaced
}

// The merged calendar has no METHOD, so each entry has to say for itself that it's cancelled.
fn Entry.cancel(edit self) {
  // METHOD:CANCEL is also how some attendees are taken off an event that goes ahead (RFC 5546,
  // 3.2.5).
  if @body.first("ATTENDEE") is not none and not @body.properties.any(each => cancels(each)) {
    fail @body.invalid("has an ATTENDEE and no STATUS:CANCELLED, so it may only uninvite attendees")
  }

  @body.edit_value(body => {
    body.properties.retain(each => each.name != "STATUS")
    body.properties.push(Property { name: "STATUS", value: "CANCELLED" })
  })
}

// Returns the same copy with just these lines, and no alarms.
pub fn Entry.with_only(self, take properties: List<Property>) -> Entry {
  Entry { ..self, body: Frozen.of(Component { name: @body.name, properties }) }
}

pub fn Entry.is_cancelled(self) -> Bool {
  @body.first("STATUS") is some(status) and cancels(status)
}

fn cancels(line: Property) -> Bool {
  line.name == "STATUS" and line.value.trim().equals_no_case_ascii("CANCELLED")
}

// A change with a range, such as THISANDFUTURE, changes other occurrences than its own too.
pub fn Entry.range(self) -> Text? {
  @body.first("RECURRENCE-ID")?.parameter("RANGE")?.upper_ascii()
}

// Returns the default zone if any of the entry's times depends on it.
pub fn Entry.implied_zone(self) -> Text? {
  name = try @default_zone
  if @body.properties.any(each => has_floating_time(each)) { name } else { none }
}

fn has_floating_time(line: Property) -> Bool {
  line.name is "DTSTART" | "DTEND" | "DUE" | "RDATE" | "EXDATE"
    and times.listed_in(line) is some(listed)
    and listed.any(time => time.frame is :floating)
}

// What has to agree between two copies with the same revision number. The properties that matched
// them up are left out, since those can be written in more than one way.
pub fn Entry.content(self) -> List<Detail> {
  var content = details.of(@body, ignored: ["UID", "SEQUENCE", "RECURRENCE-ID"])
  if @range() is some(range) { content.push(Detail { text: "RECURRENCE-ID;RANGE={range}" }) }
  if @implied_zone() is some(name) { content.push(Detail { text: "X-WR-TIMEZONE:{name}" }) }
  content
}
