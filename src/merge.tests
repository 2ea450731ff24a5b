import random
import ./plain_merge { School, draw_school }
import ./publishing
import ./report { Report }
import ./samples {
  block, calendar, calendar_of, chicago, china, event, fixed_zone, merge_of, merged_calendar,
  published, rival_count, sources_of,
}
import ./settling
import ./times { Time }

fn alarm(trigger: Str) -> Text { block("VALARM", ["TRIGGER:{trigger}"]) }

test "the newest revision is published whole, with its own alarms and no others" {
  older = event("a", ["SEQUENCE:9", "LOCATION:Gym", alarm("-P1D")])
  newer = event("a", ["SEQUENCE:10", alarm("-PT1H"), alarm("-PT5M")])
  expect published([calendar([older]), calendar([newer])]) == merged_calendar([newer])
  expect published([calendar([newer, older])]) == merged_calendar([newer])
}

test "identifiers are matched exactly, and a to-do isn't a copy of an event" {
  entries: List<Text> = [event("a", []), event("A", []), block("VTODO", ["UID:a"])]
  expect published([calendar(entries)]) == merged_calendar(entries)
}

test "changes follow their series by date, each in its newest revision" {
  series = event("a", ["SEQUENCE:5", "DTSTART:20270301", "RRULE:FREQ=DAILY"])
  second = event("a", ["RECURRENCE-ID:20270302", "SEQUENCE:1"])
  third = event("a", ["RECURRENCE-ID;VALUE=DATE:20270303", "SEQUENCE:7"])
  stale = event("a", ["RECURRENCE-ID:20270303", "SEQUENCE:6"])
  expect published([calendar([stale, event("b", []), second]), calendar([third, series])])
    == merged_calendar([series, second, third, event("b", [])])
}

test "a copy is a rival only if it says something else" {
  first = calendar([event("a", ["SUMMARY:x", "DTSTAMP:20270101T000000Z"])])
  expect rival_count([first, calendar([event("a", ["SEQUENCE:0", "SUMMARY:x"])])]) == 0
  expect rival_count([first, calendar([event("a", ["SUMMARY:x", alarm("-P1D")])])]) == 1
  expect rival_count([
    calendar([event("a", ["RECURRENCE-ID:20270302"])]),
    calendar([event("a", ["RECURRENCE-ID;RANGE=THISANDFUTURE:20270302"])]),
  ]) == 1
}

test "copies that read the same are rivals if their zones differ" {
  exam = event("a", ["DTSTART;TZID=CST:20270301T090000"])
  files = [calendar([china, exam]), calendar([chicago, exam])]
  expect rival_count(files) == 1
  expect published(files) == merged_calendar([china, exam])
}

test "the calendar has the title that it's given, and none of its sources' headers" {
  merged = merge_of([calendar(["X-WR-CALNAME:Music", "METHOD:PUBLISH"])])
  expect publishing.calendar(merged, "Term 2, all").replace("\r", "")
    == merged_calendar([`NAME:Term 2\, all`, `X-WR-CALNAME:Term 2\, all`])
}

// Generated calendars have so few choices that their identifiers, numbers and zone names clash.
type Few = Int where 0 <= it <= 2

data Draft {
  uid: Bool,
  day: Few,  // 0 is the series, and the others are changes
  is_id_in_utc: Bool,
  revision: Few,
  has_alarm: Bool,
}

data DraftFile { zone_name: Bool, zone_offset: Few, drafts: List<Draft> }

// `stamp` is a DTSTAMP that only this copy has, by which it's recognized in the output.
data Copied { draft: Draft, stamp: Text, zone_name: Text, offset: Text }

fn Copied.text(self, zone_name: Str) -> Text {
  var lines: List<Text> = [
    "DTSTAMP:{@stamp}",
    "SEQUENCE:{@draft.revision}",
    "DTSTART;TZID={zone_name}:20270301T090000",
  ]

  if @draft.day > 0 {
    day = "2027040{@draft.day}"
    lines.push(
      if @draft.is_id_in_utc {
        "RECURRENCE-ID:{day}T000000Z"
      } else {
        "RECURRENCE-ID;TZID=Tokyo:{day}T090000"
      }
    )
  }

  if @draft.has_alarm { lines.push(alarm("-P1D")) }
  event("{@draft.uid}", lines)
}

fn write_drafts(files: [DraftFile]) -> (List<Text>, List<Copied>) {
  var texts = List<Text>(), copies = List<Copied>()
  for file in files {
    zone_name = if file.zone_name { "CST" } else { "CST-B" }
    offset = "+0{file.zone_offset}00"
    var parts: List<Text> = [fixed_zone(zone_name, offset), fixed_zone("Tokyo", "+0900")]
    for draft in file.drafts {
      copied = Copied { draft, stamp: "copy {copies.size}", zone_name, offset }
      parts.push(copied.text(zone_name))
      copies.push(copied)
    }

    texts.push(calendar(parts))
  }

  (texts, copies)
}

test "the calendar and the rivals are what the spec's words say" (files: List<DraftFile>) {
  (texts, copies) = write_drafts(files)
  merged = merge_of(texts)
  output = calendar_of(merged)
  rivals = merged.outcomes.flat_map(each => each.choice.rivals.filter_map(rival => {
    copy (try rival.body.first("DTSTAMP")).value
  }))

  report = Report(merged).text()
  places = sources_of(texts).entries.map(entry => copy entry.place)
  for at, one in copies {
    same =
      copies.filter(other => (other.draft.uid, other.draft.day) == (one.draft.uid, one.draft.day))
    winner = same.filter(a => same.all(b => b.draft.revision <= a.draft.revision))[0]
    differs = (one.draft.has_alarm, one.zone_name[..], one.offset[..])
      != (winner.draft.has_alarm, winner.zone_name[..], winner.offset[..])
    expect rivals.has(one.stamp) == (one.draft.revision == winner.draft.revision and differs)
    expect report.count("Not published: {places[at]}\n")
      == if rivals.has(one.stamp) { 1 } else { 0 }
    expect output.count("DTSTAMP:{one.stamp}\n") == if one == winner { 1 } else { 0 }
    if one != winner { continue }

    // It's published whole, and its zone's name has one definition, which is the one it came with.
    (_, some(rest)) = output.cut_text("DTSTAMP:{one.stamp}\n") else panic("it's published")
    name = (rest.cut_text("TZID=").1 else panic("it has a zone")).cut(':').0
    expect output.contains(one.text(name))
    expect output.count("TZID:{name}\n") == 1 and output.contains(fixed_zone(name, one.offset))
  }

  // No other identifier comes between a series and its changes.
  uids = output.lines().filter(line => line.starts_with("UID:"))
  expect uids.chunks_by(line => line).size == Set.of(uids).size
}

test "merging the merged calendar changes nothing" (files: List<DraftFile>) {
  once = published(write_drafts(files).0)
  expect published([once, once]) == once and rival_count([once, once]) == 0
}

// Returns the moment at which each copy starts, if it says, by its DTSTAMP.
fn starts(files: [Text]) -> Map<Text, Time?> {
  input = sources_of(files)
  Map.of(input.entries, entry => {
    stamp = entry.body.first("DTSTAMP") else panic("a drawn copy has one")
    moment = entry.body.first("DTSTART").map(start => {
      input.zones.in_utc(times.parse(start.value, start.zone) else panic("it's a time"))
    })

    (copy stamp.value, moment)
  })
}

test "no event moves to another hour, and none changes in a second merge" (seed: u64) {
  var rng = random.new(seed)
  files = draw_school(edit rng).files
  once = published(files)
  sent = starts(files)

  // The plain model says what start a bare cancellation gets.
  for stamp, start in starts([once]) { expect sent[stamp] is none or start == sent[stamp] }

  again = without_added_series_starts(files)
  expect published([again, again]) == again and rival_count([again, again]) == 0
}

// A start that's added to a series plays no part in matching its changes. In a second merge it
// would be the series' own, and would.
fn without_added_series_starts(files: [Text]) -> Text {
  var merged = merge_of(files)
  for edit each in merged.outcomes {
    if each.choice.winner.replaces is none { each.choice.addition = none }
  }

  used = outcomes.published_parts(merged.outcomes).flat_map(part => zones.used_by(part.body).keys())
  merged.names = merged.zones.published_names(Set.of(used))
  calendar_of(merged)
}

fn expect_as_modeled(school: School) {
  merged = merge_of(school.files, school.decisions(), school.public_only)
  is_refused = merged.outcomes.any(each => settling.disagreement(each.all_rulings()) is not none)
  expect is_refused == school.is_refused()
  if not is_refused {
    school.expect_answer(publishing.calendar(merged, none), Report(merged).text())
  }
}

test "series in zones with summer time are published and reported as a plain model says" (
  seed: u64,
) {
  var rng = random.new(seed)
  for _ in 0..10 { expect_as_modeled(draw_school(edit rng)) }
}

test "drawn decisions are followed, passed over or refused as a plain model says" (seed: u64) {
  var rng = random.new(seed)
  for _ in 0..5 {
    var school = draw_school(edit rng)
    school.draw_decisions(edit rng)
    expect_as_modeled(school)
  }
}

test "private copies are left out, reported and noted as a plain model says" (seed: u64) {
  var rng = random.new(seed)
  for _ in 0..5 {
    var school = draw_school(edit rng, public_only: true)
    if rng.chance(0.5) { school.draw_decisions(edit rng) }
    expect_as_modeled(school)
  }
}
