// The dates of a series, for finding the occurrence that a change replaces.

import ./component { Component }
import ./recurrence { Rule }
import ./times { Time, day_of, day_seconds }
import ./zones { Zones }

// What a series has at some time.
pub type Slot =
  | scheduled
  | excluded  // it's in an EXDATE
  | absent
  | unknown_rule  // it depends on a line that can't be followed
  | unknown_zone  // it depends on a time zone that can't be followed

pub type Schedule {
  pub readonly start: Time,
  rules: List<Rule> = [],
  listed: Set<Time> = Set(),
  excluded: Set<Time> = Set(),
  may_have_more: Bool = false,
  may_have_fewer: Bool = false,

  // Some date that it lists or excludes is in a zone that can't be followed.
  has_unknown_zone: Bool = false,
}

// Returns none if the series has no DTSTART that can be read.
pub fn of(series: Component, all_zones: Zones) -> Schedule? {
  first = try series.first("DTSTART")
  var schedule = Schedule { start: try times.parse(first.value, first.zone) }
  schedule.listed.add(schedule.occurrence(schedule.start, all_zones))
  for each in series.properties {
    match each.name {
      "RRULE" => match recurrence.parse(each.value, schedule.start.seconds) {
        some(rule) => schedule.rules.push(rule)
        none => schedule.may_have_more = true
      }
      "RDATE" => match times.listed_in(each) {
        some(dates) => schedule.listed.extend(dates.map(at => schedule.occurrence(at, all_zones)))
        none => schedule.may_have_more = true
      }
      "EXDATE" => match times.listed_in(each) {
        some(dates) => schedule.excluded.extend(dates.map(at => schedule.occurrence(at, all_zones)))
        none => schedule.may_have_fewer = true
      }
      "EXRULE" => schedule.may_have_fewer = true
      else => {}
    }
  }

  schedule.has_unknown_zone = schedule.listed.any(at => at.frame is :zoned(_))
    or schedule.excluded.any(at => at.frame is :zoned(_))
  schedule
}

// Returns one form for all the ways of writing the time of an occurrence.
pub fn Schedule.occurrence(self, written: Time, all_zones: Zones) -> Time {
  // Outlook names a day of an all-day series by its midnight.
  if @start.frame is :all_day and written.seconds % day_seconds == 0 {
    return Time { seconds: written.seconds, frame: :all_day }
  }

  all_zones.in_utc(written)
}

pub fn Schedule.has(self, written: Time, all_zones: Zones) -> Bool {
  @slot(@occurrence(written, all_zones), all_zones) is :scheduled
}

// Returns true if it neither has nor excludes that time, and all its lines could be followed.
pub fn Schedule.surely_lacks(self, written: Time, all_zones: Zones) -> Bool {
  not @may_have_fewer
    and not @has_unknown_zone
    and @slot(@occurrence(written, all_zones), all_zones) is :absent
}

// `wanted` is what `occurrence` returned. Putting that through it again could turn a time that's
// only midnight in UTC into a whole day.
pub fn Schedule.slot(self, wanted: Time, all_zones: Zones) -> Slot {
  local = @local_start(wanted, all_zones)
  if @excluded.has(wanted) or @excludes_day_of(wanted, local, all_zones) { return :excluded }

  if @listed.has(wanted) or (local is some(seconds) and @repeats_at(seconds, wanted)) {
    return if @may_have_fewer { :unknown_rule } else { :scheduled }
  }

  frame = all_zones.in_utc(@start).frame
  if frame != wanted.frame and frame is :utc | :zoned(_) and wanted.frame is :utc | :zoned(_) {
    return :unknown_zone
  }

  if @may_have_more { :unknown_rule } else { :absent }
}

// Some programs exclude a whole day from a series that has a time of day. That's a day on the
// series' own clock, whichever day it is in UTC.
fn Schedule.excludes_day_of(self, wanted: Time, local: Int?, all_zones: Zones) -> Bool {
  if local is some(seconds) { return @excludes_day(day_of(seconds)) }
  if wanted.frame is not :utc { return @excludes_day(day_of(wanted.seconds)) }

  // An all-day series has no clock that could put a moment on one of its days.
  if @start.frame is :all_day { return false }

  for day in day_of(wanted.seconds) - 1..=day_of(wanted.seconds) + 1 {
    if @excludes_day(day)
        and @day_start(day, all_zones) <= wanted.seconds < @day_start(day + 1, all_zones) {
      return true
    }
  }

  false
}

fn Schedule.excludes_day(self, day: Int) -> Bool {
  @excluded.has(Time { seconds: day * day_seconds, frame: :all_day })
}

// A clock that can't be followed is taken for UTC.
fn Schedule.day_start(self, day: Int, all_zones: Zones) -> Int {
  all_zones.in_utc(Time { seconds: day * day_seconds, frame: @start.frame }).seconds
}

// Returns `wanted` on the series' own clock, if that's at the series' time of day. No clock is a
// whole day away from UTC, so there are only three days to try.
fn Schedule.local_start(self, wanted: Time, all_zones: Zones) -> Int? {
  for day in day_of(wanted.seconds) - 1..=day_of(wanted.seconds) + 1 {
    seconds = day * day_seconds + @start.seconds.floor_mod(day_seconds)
    if all_zones.in_utc(Time { seconds, frame: @start.frame }) == wanted { return seconds }
  }

  none
}

// If a clock's offset is unknown, an UNTIL in UTC is given the benefit of the doubt.
const largest_offset = 14 * 3600

fn Schedule.repeats_at(self, local: Int, wanted: Time) -> Bool {
  offset = if wanted.frame is :utc { local - wanted.seconds } else { largest_offset }
  @rules.any(rule => {
    local <= (rule.last_allowed(offset) else local) and rule.repeats_on(day_of(local))
  })
}
