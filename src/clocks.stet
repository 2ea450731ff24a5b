// Turns a local time into UTC, by the rules in a calendar's own VTIMEZONE (RFC 5545, 3.6.5).

import ./component { Component }
import ./recurrence { Rule }
import ./times { Time, day_of, day_seconds }

// A STANDARD or DAYLIGHT part. Its onsets are the times when it takes effect, as the clock showed
// them just before the change.
data Observance {
  offset_before: Int,
  offset: Int,
  first_onset: Int,
  listed_onsets: List<Int> = [],
  rules: List<Rule> = [],
}

pub type ZoneClock { observances: List<Observance> } where not observances.is_empty()

// Returns none if any part of the definition can't be followed.
pub fn of(definition: Component) -> ZoneClock? {
  var observances = List<Observance>()
  for child in definition.children {
    if child.name is "STANDARD" | "DAYLIGHT" { observances.push(try read_observance(child)) }
  }

  if observances.is_empty() { none } else { ZoneClock { observances } }
}

fn read_observance(part: Component) -> Observance? {
  offset_before = try times.parse_offset(try part.first("TZOFFSETFROM")?.value)
  offset = try times.parse_offset(try part.first("TZOFFSETTO")?.value)
  first_onset = local_seconds(try times.parse(try part.first("DTSTART")?.value), offset_before)
  var observance = Observance { offset_before, offset, first_onset }
  for each in part.properties {
    match each.name {
      "RRULE" => observance.rules.push(try recurrence.parse(each.value, first_onset))
      "RDATE" => for onset in try times.listed_in(each) {
        observance.listed_onsets.push(local_seconds(onset, offset_before))
      }
      "EXDATE" | "EXRULE" => return none
      else => {}
    }
  }

  observance
}

fn local_seconds(written: Time, offset: Int) -> Int {
  if written.frame is :utc { written.seconds + offset } else { written.seconds }
}

fn Observance.last_onset(self, limit: Int) -> Int? {
  var onsets = @listed_onsets.filter(onset => onset <= limit)
  if @first_onset <= limit { onsets.push(@first_onset) }

  time_of_day = @first_onset.floor_mod(day_seconds)
  for rule in @rules {
    end = min(limit, rule.last_allowed(@offset_before) else limit)
    if rule.last_repeat(day_of(end - time_of_day)) is some(day) {
      onsets.push(day * day_seconds + time_of_day)
    }
  }

  onsets.max()
}

// A time that comes twice means the first, and one that's skipped is read with the offset from
// before the change (RFC 5545, 3.3.5).
pub fn ZoneClock.to_utc(self, local: Int) -> Int {
  changes = @observances.filter_map(each => {
    skipped = max(each.offset - each.offset_before, 0)
    onset = try each.last_onset(local - skipped)
    (onset - each.offset_before, each.offset)
  })

  if changes.max() is some((_, offset)) { return local - offset }

  earliest = @observances.min_by(each => each.first_onset) else panic("a clock has an observance")
  local - earliest.offset_before
}
