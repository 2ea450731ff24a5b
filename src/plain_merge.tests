// Makes up a school's files, with repeating series, summer time and zone names that clash, and
// works out from NOTES.md what has to be published and reported. It calls none of the program.

import random
import ./plain_days { Change, PlainClock, days_of, written_time }
import ./samples { block, calendar, event, fixed_zone, merged_calendar, new_york }

const days = days_of(2027, 2027)
const day_seconds = 86_400

// Every series starts on 12 March 2027, two days before the clocks change.
const first_midnight = days.filter(day => day.month == 3)[11].number * day_seconds

// On 14 March, New York skips from 2:00 to 3:00, and Fiji here goes back from 3:00 to 2:00.
type Region = china | new_york | fiji | tokyo

fn Region.clock(self) -> PlainClock {
  sunday = first_midnight + 2 * day_seconds
  (before, after, hour) = match self {
    :china => (8, 8, 0)
    :new_york => (-5, -4, 2)
    :fiji => (13, 12, 3)
    :tokyo => (9, 9, 0)
  }

  change = Change { at: sunday + (hour - before) * 3600, offset: after * 3600 }
  PlainClock { first_offset: before * 3600, changes: [change] }
}

const fiji_parts: List<Text> = [
  block("STANDARD", ["DTSTART:20270314T030000", "TZOFFSETFROM:+1300", "TZOFFSETTO:+1200"]),
  block("DAYLIGHT", ["DTSTART:20261108T020000", "TZOFFSETFROM:+1200", "TZOFFSETTO:+1300"]),
]

data Zone { name: Text, region: Region }

fn Region.definition(self, name: Str) -> Text {
  match self {
    :china => fixed_zone(name, "+0800")
    :new_york => new_york.replace("America/New_York", name)
    :fiji => block("VTIMEZONE", ["TZID:{name}"] + fiji_parts)
    :tokyo => fixed_zone(name, "+0900")
  }
}

// Every file defines this zone too, in the same way.
const tokyo = Zone { name: "Tokyo", region: :tokyo }

// A time as a file has it.
type Written = date(Int) | utc(Int) | local(Int, Zone)

// The published name of each zone. One that isn't listed has its own.
type Names = Map<Zone, Text>

fn Written.line(self, property: Str, names: Names) -> Text {
  match self {
    :date(midnight) => "{property};VALUE=DATE:{written_time(days, midnight)[..8]}"
    :utc(moment) => "{property}:{written_time(days, moment)}Z"
    :local(seconds, zone) => {
      "{property};TZID={names.get(zone) else zone.name}:{written_time(days, seconds)}"
    }
  }
}

// An occurrence is a whole day or a moment.
data Occurrence { seconds: Int, is_day: Bool = false }

fn Written.occurrence(self) -> Occurrence {
  match self {
    :date(midnight) => Occurrence { seconds: midnight, is_day: true }
    :utc(moment) => Occurrence { seconds: moment }
    :local(seconds, zone) => Occurrence { seconds: zone.region.clock().moment_of(seconds) }
  }
}

// The days after the first that a rule gives, as far as any change goes.
table Repeat | rule: Str                                 | later_days: [Int] {
  daily      | "RRULE:FREQ=DAILY"                        | [1, 2, 3, 4, 5, 6]
  alternate  | "RRULE:FREQ=DAILY;INTERVAL=2"             | [2, 4, 6]
  thrice     | "RRULE:FREQ=DAILY;COUNT=3"                | [1, 2]
  mondays    | "RRULE:FREQ=WEEKLY;BYDAY=FR,MO"           | [3]
  until      | "RRULE:FREQ=DAILY;UNTIL=20270315T020000Z" | [1, 2, 3, 4, 5, 6]
}

// That UNTIL, which is just when a series at 22:00 in New York has an occurrence.
const last_moment = first_midnight + 3 * day_seconds + 2 * 3600

// One copy of a series or a change. `stamp` is a DTSTAMP that only this copy has.
data Copied {
  place: Text = "",
  calendar: Int = 0,
  stamp: Int,
  uid: Int,
  revision: Int,
  is_cancelled: Bool,
  has_alarm: Bool,
  title: Text? = none,
  class: Text? = none,

  // A bare copy is a cancellation whose `start` isn't written.
  is_bare: Bool = false,
  start: Written,
  repeat: Repeat? = none,
  added: Written? = none,
  excluded: Written? = none,
  replaces: Written? = none,
  is_for_future: Bool = false,
}

fn Copied.times(self) -> List<(Text, Written)> {
  all: [(Str, Written?)] = [
    ("DTSTART", if @is_bare { none } else { @start }),
    ("RDATE", @added),
    ("EXDATE", @excluded),
    (if @is_for_future { "RECURRENCE-ID;RANGE=THISANDFUTURE" } else { "RECURRENCE-ID" }, @replaces),
  ]

  all.filter_map(((name, time)) => (copy name, copy try time))
}

fn Copied.text(self, names: Names, added: [Text] = []) -> Text {
  var lines: List<Text> = ["DTSTAMP:{@stamp}", "SEQUENCE:{@revision}"]
  for (name, time) in @times() { lines.push(time.line(name, names)) }
  if @repeat is some(repeat) { lines.push(repeat.rule) }
  if @title is some(title) { lines.push("SUMMARY:{title}") }
  if @class is some(class) { lines.push("CLASS:{class}") }
  if @is_cancelled { lines.push("STATUS:CANCELLED") }
  lines.extend(added)
  if @has_alarm { lines.push(block("VALARM", ["TRIGGER:-P1D"])) }
  event("{@uid}", lines)
}

fn Copied.says_the_same_as(self, other: Copied) -> Bool {
  moved = Copied { ..self, place: other.place, calendar: other.calendar }
  Copied { ..moved, stamp: other.stamp, replaces: other.replaces } == other
}

fn Copied.is_all_day(self) -> Bool { @start is :date(_) }

fn Copied.clock(self) -> PlainClock {
  if @start is :local(_, zone) { zone.region.clock() } else { PlainClock { first_offset: 0 } }
}

// What a time stands for in this series.
fn Copied.occurrence(self, time: Written) -> Occurrence {
  if time is :utc(seconds) | :local(seconds, _) and @is_all_day() and seconds % day_seconds == 0 {
    return Occurrence { seconds, is_day: true }
  }

  time.occurrence()
}

fn Copied.excludes(self, occurrence: Occurrence) -> Bool {
  excluded = @occurrence(@excluded else return false)
  if excluded == occurrence { return true }
  if @is_all_day() { return false }

  local = if occurrence.is_day { occurrence.seconds } else { @clock().shows(occurrence.seconds) }
  excluded == Occurrence { seconds: local - local % day_seconds, is_day: true }
}

fn Copied.has(self, occurrence: Occurrence) -> Bool {
  var times = List<Written>()
  for day in @repeat?.later_days else [] {
    times.push(match @start {
      :date(midnight) => :date(midnight + day * day_seconds)
      :utc(moment) => :utc(moment + day * day_seconds)
      :local(seconds, zone) => :local(seconds + day * day_seconds, zone)
    })
  }

  if @repeat == :until {
    times.retain(time => time.occurrence().seconds <= last_moment)
  }

  times.extend([@start, @added else @start])
  times.any(time => @occurrence(time) == occurrence) and not @excludes(occurrence)
}

// A RECURRENCE-ID that names its series' zone keeps its own definition, if that gives another
// moment, and one that the series has or excludes.
fn Copied.reading_of(self, id: Written) -> Written {
  (:local(seconds, own), :local(_, zone)) = (id, @start) else return id
  followed = Written.local(seconds, zone)
  moment = id.occurrence()
  keeps_own = moment != followed.occurrence() and (@has(moment) or @excludes(moment))
  if own.name == zone.name and not keeps_own { followed } else { id }
}

fn winner_of(copies: [Copied]) -> Copied? {
  copies.first_where(one => copies.all(other => other.revision <= one.revision))
}

// Drawing the files. Each choice has so few answers that copies often meet.

fn one_of<T: Copy>(edit rng: random.Rng, items: [T]) -> T { items[rng.below(items.size)] }

// Writes a moment in UTC, in Tokyo's time or in the file's own zone.
fn draw_notation(edit rng: random.Rng, moment: Int, own: Zone) -> Written {
  zone = one_of<Zone?>(edit rng, [own, own, tokyo, none]) else return :utc(moment)
  :local(zone.region.clock().shows(moment), zone)
}

// Returns a time that's meant for one of the first five days of a series, and may miss.
fn draw_time(edit rng: random.Rng, series: Written, own: Zone) -> Written {
  later = rng.below(5) * day_seconds
  if rng.chance(if series is :date(_) { 0.4 } else { 0.1 }) { return :date(first_midnight + later) }

  miss = one_of(edit rng, [0, 0, 0, 0, 3600])
  match series {
    :local(seconds, _) | :date(seconds) if rng.chance(0.4) => :local(seconds + later + miss, own)
    :local(seconds, zone) => {
      draw_notation(edit rng, zone.region.clock().moment_of(seconds + later) + miss, own)
    }
    :date(moment) | :utc(moment) => draw_notation(edit rng, moment + later + miss, own)
  }
}

fn draw_copy(edit rng: random.Rng, stamp: Int, start: Written) -> Copied {
  Copied {
    stamp,
    uid: one_of(edit rng, [0, 0, 0, 1]),
    revision: one_of(edit rng, [0, 9, 10]),
    is_cancelled: rng.chance(0.1),
    has_alarm: rng.chance(0.2),
    title: one_of<Text?>(edit rng, [none, none, "Choir", "Band"]),
    start,
  }
}

// Returns the notice that cancels a copy, and doesn't say when it was.
fn Copied.as_bare(self) -> Copied {
  undated = Copied { ..self, start: :date(0), repeat: none, added: none, excluded: none }
  Copied { ..undated, is_bare: true, is_cancelled: true }
}

fn draw_series(edit rng: random.Rng, stamp: Int, own: Zone) -> Copied {
  // 2:30 is skipped or repeated on 14 March, and 22:00 in New York is on another day in UTC.
  seconds = first_midnight + one_of(edit rng, [0, 150, 150, 540, 1320, 1320]) * 60
  in_zone = Written.local(seconds, own)
  start = one_of(edit rng, [in_zone, in_zone, in_zone, :utc(seconds), :date(first_midnight)])
  var series = draw_copy(edit rng, stamp, start)
  if rng.chance(0.9) { series.repeat = one_of(edit rng, Repeat.all) }
  if rng.chance(0.4) { series.added = draw_time(edit rng, start, own) }
  if rng.chance(0.3) { series.excluded = draw_time(edit rng, start, own) }
  if rng.chance(0.3) {
    series.excluded = :date(first_midnight + rng.below(5) * day_seconds)
  }

  series
}

pub type School {
  pub readonly files: List<Text> = [],
  calendar_count: Int = 0,
  zones: List<Zone> = [],
  copies: List<Copied> = [],
  has_decisions_file: Bool = false,
  orders: List<Order> = [],
  pub readonly public_only: Bool = false,
}

// The files are meant to be called 1.ics, 2.ics and so on. Only a run with --public-only has
// private copies, whose title is Secret.
pub fn draw_school(edit rng: random.Rng, public_only: Bool = false) -> School {
  zones = List.filled_by(1 + rng.below(4), _ => Zone {
    name: one_of<Text>(edit rng, ["CST", "CST", "CST", "CST-B"]),
    region: one_of(edit rng, [Region.china, :new_york, :new_york, :fiji]),
  })

  var by_file = List<List<Copied>>(), stamp = 0
  for zone in zones {
    by_file.push(List.filled_by(rng.below(3), at => draw_series(edit rng, stamp + at, zone)))
    stamp += 2
  }

  all_series = by_file.flat_map(copies => copy copies)
  var school = School { public_only }
  for at, zone in zones {
    var copies = copy by_file[at]
    for _ in 0..rng.below(6) {
      start = draw_notation(edit rng, first_midnight, zone)
      var change = draw_copy(edit rng, stamp, start)
      series = winner_of(all_series.filter(each => each.uid == change.uid))
      change.replaces = draw_time(edit rng, series?.start else start, zone)
      change.is_for_future = rng.chance(0.3)
      copies.push(change)
      stamp += 1
    }

    for edit each in copies {
      if rng.chance(0.15) { each = each.as_bare() }
      if public_only {
        each.class = one_of<Text?>(edit rng, [none, none, "PUBLIC", "PRIVATE"])
      }

      if each.class == "PRIVATE" and each.title is not none { each.title = "Secret" }
    }

    rng.shuffle(edit copies)
    school.add_calendar(zone, copies, is_new_file: at == 0 or rng.chance(0.7))
  }

  school
}

fn School.add_calendar(edit self, zone: Zone, copies: [Copied], is_new_file: Bool) {
  if is_new_file { @files.push("") }
  edit file = @files[@files.size - 1]
  var parts = List<Text>()
  for each in [zone, tokyo] {
    parts.push(each.region.definition(each.name))
    @zones.push_unique(each)
  }

  for each in copies {
    line = file.count("\n") + parts.join("").count("\n") + 2
    @copies.push(Copied { ..each, place: "{@files.size}.ics:{line}", calendar: @calendar_count })
    parts.push(each.text(Names()))
  }

  file.add(calendar(parts))
  @calendar_count += 1
}

// One line of the office's decisions. Its check is *, or else a code that doesn't fit.
data Order { action: Text, name: Text, uid: Int, fits: Bool }

fn Copied.occurrence_value(self) -> Text {
  id = @replaces else return "-"
  id.line("", Names()).cut(':').1 else panic("a line has a value")
}

fn Copied.name(self) -> Text { "{@place.cut(':').0} | {@revision} | {@occurrence_value()}" }

pub fn School.draw_decisions(edit self, edit rng: random.Rng) {
  @has_decisions_file = true
  for _ in 0..rng.below(2 * @copies.size + 1) {
    named = one_of(edit rng, @copies)
    @orders.push(Order {
      action: one_of<Text>(edit rng, ["choose", "withdraw", "accept"]),
      name: named.name(),
      uid: if rng.chance(0.9) { named.uid } else { 1 - named.uid },
      fits: rng.chance(0.85),
    })
  }
}

// Returns none until decisions have been drawn. The file is meant to be called d.txt.
pub fn School.decisions(self) -> List<Text>? {
  if not @has_decisions_file { return none }

  @orders.map(order => {
    "{order.action} | {order.name} | {if order.fits { "*" } else { "stale" }} | {order.uid}"
  })
}

// What has to come of them.

fn School.named_by(self, order: Order) -> Copied? {
  @copies.first_where(each => each.name() == order.name and each.uid == order.uid)
}

// Returns the newest of these copies that orders name for this action, with a check that fits.
fn School.ordered(self, action: Str, copies: [Copied]) -> List<Copied> {
  @orders.filter(order => order.action == action and order.fits).filter_map(order => {
    named = try @named_by(order)
    if copies.any(each => each.revision > named.revision) { return none }
    copy try copies.first_where(each => each.stamp == named.stamp)
  })
}

fn School.chosen_of(self, copies: [Copied]) -> Copied? {
  first = try winner_of(copies)
  if rivals_of(first, copies).is_empty() { return first }
  @ordered("choose", copies).first() else first
}

fn rivals_of(one: Copied, copies: [Copied]) -> List<Copied> {
  copies.filter(each => each.revision == one.revision and not each.says_the_same_as(one))
}

// Why a change doesn't fit its series, and the other copies that the report names for it.
data Problem { reason: Text, others: List<Text> = [] }

data Outcome {
  copies: List<Copied>,
  winner: Copied,
  rivals: List<Copied>,
  cut_short: List<Copied>,
  problem: Problem? = none,
  added_start: Written? = none,
  added_title: Text? = none,
  is_private: Bool = false,
  is_left_out: Bool = false,

  // Where the series is, if this change is left out of a public one, and is no `problem`.
  missing_from: Text? = none,
}

fn School.outcome_of(self, copies: [Copied], series_title: Text? = none) -> Outcome? {
  winner = try @chosen_of(copies)
  rivals = rivals_of(winner, copies)
  cut_short = copies.filter(each => {
    each.revision < winner.revision and each.is_for_future and not winner.is_for_future
  })

  if not winner.is_bare { return Outcome { copies, winner, rivals, cut_short } }

  lender = winner_of(copies.filter(each => not each.is_bare))
  title = if lender is some(older) { older.title } else { series_title }
  Outcome {
    copies,
    winner,
    rivals,
    cut_short,
    added_start: lender?.start else winner.replaces,
    added_title: if winner.title is none { title } else { none },
  }
}

fn Outcome.needs(self, action: Str) -> Bool {
  match action {
    "choose" => not @rivals.is_empty()
    "withdraw" => @problem is not none
    else => {
      @problem is not none
        or @missing_from is not none
        or not @cut_short.is_empty()
        or (@winner.is_bare and @added_start is none)
    }
  }
}

fn School.does(self, action: Str, outcome: Outcome) -> Bool {
  outcome.needs(action) and not @ordered(action, outcome.copies).is_empty()
}

// A private cancellation is published with only the lines that cancel it.
fn Outcome.shown(self) -> Copied {
  if not @is_private { return @winner }

  untitled = Copied { ..@winner, title: none, class: none, has_alarm: false }
  Copied { ..untitled, repeat: none, added: none, excluded: none }
}

fn Outcome.times(self) -> List<Written> {
  var times = @shown().times().map(((_, time)) => copy time)
  if @added_start is some(start) { times.push(start) }
  times
}

fn Outcome.text(self, names: Names) -> Text {
  var added = List<Text>()
  if @added_start is some(start) { added.push(start.line("DTSTART", names)) }
  if @added_title is some(title) and not @is_private { added.push("SUMMARY:{title}") }
  @shown().text(names, added)
}

// Returns one calendar's copies of a series.
fn School.series_in(self, number: Int, uid: Int) -> List<Copied> {
  @copies.filter(each => each.calendar == number and each.uid == uid and each.replaces is none)
}

fn School.has_private_series(self, number: Int, uid: Int) -> Bool {
  own = @series_in(number, uid)
  own.any(one => one.class == "PRIVATE" and own.all(other => other.revision <= one.revision))
}

// `copies` are those of the same event or occurrence.
fn School.is_private(self, one: Copied, copies: [Copied]) -> Bool {
  if one.class is not none { return one.class == "PRIVATE" }
  if not @copies.any(each => each.uid == one.uid and each.class == "PRIVATE") { return false }
  if one.is_cancelled or one.replaces is none { return one.is_cancelled }

  alike = copies.filter(other => Copied { ..other, revision: one.revision }.says_the_same_as(one))
  comes_with_public = alike.any(other => {
    @series_in(other.calendar, other.uid).any(series => not @is_private(series, []))
  })

  not comes_with_public or alike.all(other => @has_private_series(other.calendar, other.uid))
}

fn Copied.can_make_public(self) -> Bool { not @is_bare and not (@is_cancelled and @class is none) }

// `series` is the outcome for the series, if this one is for a change.
fn School.screened(self, outcome: Outcome, series: Outcome?) -> Outcome {
  if not @public_only { return outcome }
  if series?.is_private == true {
    return Outcome { ..outcome, is_private: true, is_left_out: true }
  }

  Outcome { copies, winner, rivals, .. } = outcome
  private = copies.filter(each => @is_private(each, copies))
  is_private = private.any(each => {
    is_replaced = copies.any(other => other.revision > each.revision and other.can_make_public())
    each == winner
      or (rivals.has(each) and not @does("choose", outcome))
      or (not winner.can_make_public() and not is_replaced)
  })

  may_have_it = series is not none or copies.any(each => each.class != "PRIVATE")
  is_told = winner.is_cancelled and may_have_it
  Outcome { ..outcome, is_private, is_left_out: is_private and not is_told }
}

// `by_occurrence` has the copies of all the series' changes, in every revision.
fn School.problem_with(
  self,
  change: Copied,
  by_occurrence: Map<Occurrence, List<Copied>>,
  occurrence: Occurrence,
  published: Copied?,
) -> Problem? {
  series = published else return Problem { reason: "none of the files has its series" }
  if series.is_cancelled or series.excludes(occurrence) {
    if change.is_cancelled { return none }
    if series.is_cancelled { return Problem { reason: "its series is cancelled" } }
    return Problem { reason: "its series excludes that date" }
  }

  if not series.has(occurrence) {
    return Problem { reason: "its series has no occurrence at that time" }
  }

  for other in by_occurrence.keys().sorted_by(each => each.seconds) {
    stop = @chosen_of(by_occurrence[other]) else panic("it has a copy")
    is_stopped = stop.is_cancelled and stop.is_for_future and other.seconds < occurrence.seconds
    if is_stopped and not change.is_cancelled {
      is_withdrawn = not @ordered("withdraw", by_occurrence[other]).is_empty()
        and @problem_with(stop, by_occurrence, other, series) is not none
      if is_withdrawn { continue }

      return Problem {
        reason: "its series is cancelled from an earlier occurrence on",
        others: ["Published cancellation: {stop.place}"],
      }
    }
  }

  copies = by_occurrence[occurrence]
  is_in_old_exports = copies.all(each => @has_only_older(each.calendar, series))
  comes_with_series = copies.any(each => {
    each.revision == change.revision
      and @series_in(each.calendar, series.uid).any(own => own.revision == series.revision)
  })

  is_behind = change.revision < series.revision and not comes_with_series
  if not is_in_old_exports and not is_behind { return none }

  Problem {
    reason: "it doesn't come with the newest revision of its series",
    others: ["Published series: {series.place}"],
  }
}

fn School.has_only_older(self, number: Int, series: Copied) -> Bool {
  own = @series_in(number, series.uid)
  not own.is_empty() and own.all(each => each.revision < series.revision)
}

fn School.outcomes(self) -> List<Outcome> {
  var outcomes = List<Outcome>()
  for uid in Set.of(@copies.map(each => each.uid)) {
    copies = @copies.filter(each => each.uid == uid)
    head = @outcome_of(copies.filter(each => each.replaces is none))
      .map(outcome => @screened(outcome, none))
    if head is some(outcome) { outcomes.push(outcome) }

    series = head?.winner
    series_title = series?.title else head?.added_title

    // A start that's added to the series plays no part in matching.
    dated = if series?.is_bare == true { none } else { series }
    var by_occurrence = Map<Occurrence, List<Copied>>()
    for each in copies {
      written = each.replaces else continue
      id = dated?.reading_of(written) else written
      occurrence = dated?.occurrence(id) else id.occurrence()
      by_occurrence.get_or_insert(occurrence, []).push(Copied { ..each, replaces: id })
    }

    for occurrence in by_occurrence.keys().sorted_by(each => each.seconds) {
      outcome = @outcome_of(by_occurrence[occurrence], series_title) else panic("it has a copy")
      var changed = @screened(outcome, head)
      changed.problem = @problem_with(outcome.winner, by_occurrence, occurrence, series)
      goes_ahead_in_private = changed.is_private and not changed.winner.is_cancelled
      if goes_ahead_in_private and head?.is_private == false and changed.problem is none {
        changed.missing_from = series?.place
      }

      outcomes.push(changed)
    }
  }

  outcomes
}

// The merged calendar, with plain line endings.
fn School.calendar(self) -> Text {
  published = @outcomes().filter(each => not @does("withdraw", each) and not each.is_left_out)
  times = published.flat_map(each => each.times())
  used = @zones.filter(zone => times.any(time => time is :local(_, own) and own == zone))
  var names = Names(), parts = List<Text>()
  for zone in used {
    var name = copy zone.name, letter: u8 = 'B'
    while names.values().has(name) or (name != zone.name and used.any(each => each.name == name)) {
      name = "{zone.name}-{Char(letter)}"
      letter += 1
    }

    names[zone] = name
    parts.push(zone.region.definition(name))
  }

  merged_calendar(parts + published.map(each => each.text(names)))
}

fn Copied.described(self) -> Text {
  named = if @title is some(title) { "\"{title}\" (UID {@uid})" } else { "UID {@uid}" }
  if @replaces is none { named } else { "the {@occurrence_value()} occurrence of {named}" }
}

// The report's conflicts, each as its headline and the copies that it names.
fn School.conflicts(self) -> List<List<Text>> {
  var ties = List<List<Text>>(), strays = List<List<Text>>()
  var cuts = List<List<Text>>(), undated = List<List<Text>>(), hidden = List<List<Text>>()
  for outcome in @outcomes() {
    if @does("withdraw", outcome) { continue }

    Outcome { winner, rivals, cut_short, problem, added_start, .. } = outcome
    published =
      "{if outcome.is_left_out { "Left out as private" } else { "Published" }}: {winner.place}"
    if not rivals.is_empty() and not @does("choose", outcome) {
      tie = "differ, but have the same revision number, {winner.revision}."
      unpublished = rivals.map(rival => "Not published: {rival.place}")
      ties.push(["Copies of {winner.described()} {tie}", published] + unpublished)
    }

    if @does("accept", outcome) { continue }

    if problem is some(Problem { reason, others }) {
      named = if outcome.is_left_out { [published] } else { [published] + others }
      strays.push(["There's a change to {winner.described()}, but {reason}."] + named)
    }

    if not cut_short.is_empty() {
      loss = "replaces one that changed other occurrences too."
      unpublished = cut_short.map(older => "Not published: {older.place}")
      cuts.push(["The newest change to {winner.described()} {loss}", published] + unpublished)
    }

    if winner.is_bare and added_start is none {
      lack = "is cancelled, but none of the files gives its start."
      undated.push(["The event {winner.described()} {lack}", published])
    }

    if outcome.missing_from is some(place) {
      effect = "so families still see that occurrence as the series has it."
      headline = "There's a private change to {winner.described()}, {effect}"
      hidden.push([headline, published, "Published series: {place}"])
    }
  }

  ties + strays + cuts + undated + hidden
}

// The lines with which the report ends.
fn School.privacy_notes(self) -> List<Text> {
  @outcomes().filter(each => each.is_private and not @does("withdraw", each)).map(each => {
    ending = if each.is_left_out { "" } else { " Only its cancellation is published." }
    "- {each.winner.described()} at {each.winner.place} is left out: it's private.{ending}"
  })
}

pub fn School.is_refused(self) -> Bool {
  @outcomes().any(outcome => {
    choices = @ordered("choose", outcome.copies)
    choices.any(each => not each.says_the_same_as(choices[0]))
      or (@does("withdraw", outcome) and @does("accept", outcome))
  })
}

// What the report says came of each decision.
fn School.rulings(self) -> List<Text> {
  outcomes = @outcomes()
  @orders.map(order => @ruling(order, outcomes))
}

fn School.ruling(self, order: Order, outcomes: [Outcome]) -> Text {
  named = @named_by(order) else return "unused, no such copy"
  outcome = outcomes.first_where(each => each.copies.any(other => other.stamp == named.stamp))
    else panic("each copy has an outcome")
  if outcome.copies.any(each => each.revision > named.revision) { return "unused, superseded" }
  if not outcome.needs(order.action) { return "unused, nothing to settle" }
  if not order.fits { return "unused, changed since" }

  others = rivals_of(named, outcome.copies).map(each => copy each.place)
  match order.action {
    "choose" => "chose {named.place} over {others.join(", ")}"
    "withdraw" => "withdrew {named.place}"
    else => "accepted {named.place}"
  }
}

pub fn School.exit_code(self) -> Int {
  if @is_refused() { 2 } else if @conflicts().is_empty() { 0 } else { 1 }
}

// Compares the two files that a run wrote with what has to be in them.
pub fn School.expect_answer(self, written: Str, report: Str) {
  expect written == @calendar().replace("\n", "\r\n")
  expect conflicts_in(report) == @conflicts()

  rulings = @rulings()
  expect report.lines().filter(line => line.starts_with("- d.txt:")).join("\n")
    == List.filled_by(rulings.size, at => "- d.txt:{at + 1}: {rulings[at]}").join("\n")

  notes = @privacy_notes()
  expect report.count("it's private") == notes.size and report.ends_with("{notes.join("\n")}\n")

  // The office is shown a difference for every rival.
  ties = report.split_text("\n\n").filter(part => part.contains(". Copies of ")).join("\n").lines()
  for at, line in ties {
    if line.contains("Not published") { expect ties[at + 1].starts_with("     only in ") }
  }
}

// Reads a report's conflicts into the form that `conflicts` returns.
pub fn conflicts_in(report: Str) -> List<List<Text>> {
  var conflicts = List<List<Text>>()
  for line in report.lines() {
    if line.strip_prefix("{conflicts.size + 1}. ") is some(headline) {
      conflicts.push([headline])
    } else if ["   Published", "   Not published: ", "   Left out"].any(
      word => line.starts_with(word)
    ) {
      conflicts[conflicts.size - 1].push(line.trim())
    }
  }

  conflicts
}
