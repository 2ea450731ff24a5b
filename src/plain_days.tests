// A wall calendar for the tests' models. It counts off the days one by one, and shares no
// arithmetic with the program or with the library that the program uses.

// `number` counts from the start of 1970, and Monday's `weekday` is 0.
pub data Day { number: Int, year: Int, month: Int, day: Int, weekday: Int }

pub const weekday_codes: List<Text> = ["MO", "TU", "WE", "TH", "FR", "SA", "SU"]

fn month_lengths(year: Int) -> [Int; 12] {
  is_leap = year % 4 == 0 and (year % 100 != 0 or year % 400 == 0)
  [31, if is_leap { 29 } else { 28 }, 31, 30, 31, 30, 31, 31, 30, 31, 30, 31]
}

// Returns every day of these years, including the last.
pub fn days_of(first_year: Int, last_year: Int) -> List<Day> {
  var number = 0, days = List<Day>()
  for year in 1970..first_year { number += month_lengths(year).sum() }
  for year in first_year..1970 { number -= month_lengths(year).sum() }
  for year in first_year..=last_year {
    for at, length in month_lengths(year) {
      for day in 1..=length {
        // 5 January 1970 was a Monday.
        days.push(Day { number, year, month: at + 1, day, weekday: (number - 4).floor_mod(7) })
        number += 1
      }
    }
  }

  days
}

// As in 20270301.
pub fn Day.written(self) -> Text { "{@year.zero_pad(4)}{@month.zero_pad(2)}{@day.zero_pad(2)}" }

// Writes seconds from the start of 1970 as in 20270301T090000. `days` has to include that day.
pub fn written_time(days: [Day], seconds: Int) -> Text {
  day = days[seconds.floor_div(86_400) - days[0].number]
  clock = seconds.floor_mod(86_400)
  "{day.written()}T{(clock / 3600 * 10_000 + clock / 60 % 60 * 100 + clock % 60).zero_pad(6)}"
}

// As in -0330.
pub fn written_offset(seconds: Int) -> Text {
  minutes = seconds.abs() / 60
  "{if seconds < 0 { "-" } else { "+" }}{(minutes / 60 * 100 + minutes % 60).zero_pad(4)}"
}

// From the moment `at`, in UTC, a zone's clocks are `offset` seconds ahead.
pub data Change { at: Int, offset: Int }

// A zone as the list of all its changes, in order.
pub data PlainClock { first_offset: Int, changes: List<Change> = [] }

pub fn PlainClock.offset_at(self, moment: Int) -> Int {
  @changes.last_where(change => change.at <= moment)?.offset else @first_offset
}

pub fn PlainClock.shows(self, moment: Int) -> Int { moment + @offset_at(moment) }

// Returns the first moment at which the clocks show `local`. If they skip it, it's the moment at
// which they would have shown it.
pub fn PlainClock.moment_of(self, local: Int) -> Int {
  moments = ([@first_offset] + @changes.map(change => change.offset)).map(offset => local - offset)
  if moments.filter(moment => @shows(moment) == local).min() is some(first) { return first }

  skip = @changes.first_where(change => @shows(change.at) > local) else panic("it was skipped")
  local - @offset_at(skip.at - 1)
}
