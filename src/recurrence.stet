// Works out which days an RRULE falls on (RFC 5545, 3.3.10), for series and for clock changes. Days
// are counted from the start of 1970. Rules that repeat within a day aren't supported, and nor are
// BYWEEKNO and BYYEARDAY.

import time { Date, DayNumber }
import ./times { Time, day_of, day_seconds }

type Frequency = daily | weekly | monthly | yearly

// Monday is 0. An `ordinal` of -1 picks the last such day of the month or year, and 0 picks all.
data Weekday { number: Int, ordinal: Int = 0 }

const weekday_names: List<Text> = ["MO", "TU", "WE", "TH", "FR", "SA", "SU"]
const first_possible_day = -719_528  // 1 January of the year 0
const last_possible_day = 2_932_896  // 31 December 9999

pub type Rule {
  start: DayNumber,
  frequency: Frequency,
  interval: Int = 1,
  week_start: Int = 0,
  months: List<Int> = [],
  month_days: List<Int> = [],
  weekdays: List<Weekday> = [],
  positions: List<Int> = [],
  last_day: Int = last_possible_day,  // where COUNT ends it
  until: Time? = none,
}

// Returns none if the rule is malformed or unsupported. `start` is the seconds of its DTSTART.
pub fn parse(written: Str, start: Int) -> Rule? {
  var parts = Map<Text, Text>()
  for part in written.trim().upper_ascii().split(';') {
    if part.is_empty() { continue }
    (key, value) = part.cut('=')
    if parts.put(key, try value) is not none { return none }
  }

  frequency = try Frequency.from_name((try parts.get("FREQ")).lower_ascii())
  var rule = Rule { start: try DayNumber.of(day_of(start)), frequency }, count: Int? = none
  clock = start.floor_mod(day_seconds)
  for key, value in parts {
    match key {
      "FREQ" => {}
      "INTERVAL" => rule.interval = try positive(value)
      "COUNT" => count = try positive(value)
      "UNTIL" => rule.until = try times.parse(value)
      "WKST" => rule.week_start = try weekday_names.find(value)
      "BYMONTH" => rule.months = try numbers(value, 1, 12)
      "BYMONTHDAY" => rule.month_days = try numbers(value, -31, 31)
      "BYSETPOS" => rule.positions = try numbers(value, -366, 366)
      "BYDAY" => for item in value.split(',') { rule.weekdays.push(try weekday(item, frequency)) }

      // Some programs repeat the time of day that DTSTART already gives.
      "BYHOUR" if value.to_int() == clock / 3600 => {}
      "BYMINUTE" if value.to_int() == clock / 60 % 60 => {}
      "BYSECOND" if value.to_int() == clock % 60 => {}
      else => return none
    }
  }

  rule.fill_in_from_start()
  if count is some(total) { rule.last_day = rule.nth_day(total) else last_possible_day }
  rule
}

fn positive(written: Str) -> Int? {
  number = try written.to_int()
  if number > 0 { number } else { none }
}

fn numbers(written: Str, low: Int, high: Int) -> List<Int>? {
  var found = List<Int>()
  for item in written.split(',') {
    number = try item.to_int()
    if number == 0 or not low <= number <= high { return none }
    found.push(number)
  }

  found
}

fn weekday(written: Str, frequency: Frequency) -> Weekday? {
  name = written.last_bytes(2)
  number = try weekday_names.find(name)
  if written == name { return Weekday { number } }
  if frequency is :daily | :weekly { return none }
  Weekday { number, ordinal: (try numbers(written.trim_suffix(name), -53, 53))[0] }
}

fn weekday_of(day: DayNumber) -> Int { (day + 3).floor_mod(7) }

// A rule that names no days repeats the day that it starts on.
fn Rule.fill_in_from_start(edit self) {
  if not @weekdays.is_empty() or not @month_days.is_empty() { return }

  date = Date.from_day_number(@start)
  if @frequency is :weekly { @weekdays = [Weekday { number: weekday_of(@start) }] }
  if @frequency is :monthly | :yearly { @month_days = [date.day] }
  if @frequency is :yearly and @months.is_empty() { @months = [date.month] }
}

// Numbers the days, weeks, months or years, according to the frequency.
fn Rule.period_of(self, day: DayNumber) -> Int {
  date = Date.from_day_number(day)
  match @frequency {
    :daily => day
    :weekly => (day + 3 - @week_start).floor_div(7)
    :monthly => date.year * 12 + date.month - 1
    :yearly => date.year
  }
}

// Returns a period's first day and its length.
fn Rule.span_of(self, period: Int) -> (Int, Int) {
  match @frequency {
    :daily => (period, 1)
    :weekly => (period * 7 - 3 + @week_start, 7)
    :monthly => {
      first = Date { year: period / 12, month: period % 12 + 1, day: 1 }
      (first.day_number(), time.days_in_month(first.year, first.month))
    }
    :yearly => (Date { year: period, month: 1, day: 1 }.day_number(), days_in_year(period))
  }
}

fn days_in_year(year: Int) -> Int { 337 + time.days_in_month(year, 2) }

fn Rule.allows(self, day: DayNumber) -> Bool {
  date = Date.from_day_number(day)
  if not @months.is_empty() and not @months.has(date.month) { return false }

  month_length = time.days_in_month(date.year, date.month)
  if not @month_days.is_empty() and not is_listed(@month_days, date.day, month_length) {
    return false
  }

  (position, length) = if @frequency is :yearly and @months.is_empty() {
    (date.day_of_year(), days_in_year(date.year))
  } else {
    (Int(date.day), month_length)
  }

  ordinals = [0, (position + 6) / 7, -((length - position) / 7 + 1)]
  @weekdays.is_empty()
    or @weekdays.any(each => each.number == weekday_of(day) and ordinals.has(each.ordinal))
}

// A position is listed from the front as 1, 2 and so on, or from the back as -1, -2 and so on.
fn is_listed(list: [Int], position: Int, length: Int) -> Bool {
  list.has(position) or list.has(position - length - 1)
}

// Returns the days in a period on which the rule repeats, which leaves out the start itself.
fn Rule.repeats_in(self, period: Int) -> List<Int> {
  if (period - @period_of(@start)) % @interval != 0 { return [] }

  (first, length) = @span_of(period)
  var allowed = List<Int>(), days = List<Int>()
  for day in max(first, first_possible_day)..=min(first + length - 1, last_possible_day) {
    if @allows(day) { allowed.push(day) }
  }

  for at, day in allowed {
    is_picked = @positions.is_empty() or is_listed(@positions, at + 1, allowed.size)
    if is_picked and @start < day <= @last_day { days.push(day) }
  }

  days
}

// The start counts as the first.
fn Rule.nth_day(self, number: Int) -> Int? {
  if number == 1 { return @start }

  var seen = 1
  for period in @period_of(@start)..=@period_of(last_possible_day) {
    for day in @repeats_in(period) {
      seen += 1
      if seen == number { return day }
    }
  }

  none
}

// Returns the last local time that UNTIL allows, on a clock that's `offset` seconds ahead of UTC.
// The lookups below leave that test to the caller, who knows the time zone.
pub fn Rule.last_allowed(self, offset: Int) -> Int? {
  until = try @until
  match until.frame {
    :utc => until.seconds + offset
    :all_day => until.seconds + day_seconds - 1
    :floating | :zoned(_) => until.seconds
  }
}

pub fn Rule.repeats_on(self, day: Int) -> Bool {
  @start < day <= min(@last_day, last_possible_day) and @repeats_in(@period_of(day)).has(day)
}

// Returns the last day on which the rule repeats, up to and including `limit`.
pub fn Rule.last_repeat(self, limit: Int) -> Int? {
  last = min(limit, @last_day)
  if last <= @start { return none }

  for period in reverse @period_of(@start)..@period_of(last) + 1 {
    if @repeats_in(period).last_where(day => day <= last) is some(day) { return day }
  }

  none
}
