// Dates and times as they're written in a calendar (RFC 5545, 3.3.4 and 3.3.5).

import time { Date }
import ./property { Property, ZoneId }

pub const day_seconds = 86_400

// Whose clock a time is read on. A floating time is on the reader's own.
pub type Frame = all_day | floating | utc | zoned(ZoneId)

// `seconds` counts from the start of 1970 on that clock, as if it never changed.
pub data Time { seconds: Int, frame: Frame }

// Reads 20270301, 20270301T090000 or 20270301T090000Z. The form decides whether it's a date, since
// many programs leave out VALUE=DATE.
pub fn parse(written: Str, zone: ZoneId? = none) -> Time? {
  (day, clock) = written.trim().bytes.cut('T')
  if day.size != 8 { return none }

  date = try Date.of(try number(day[..4]), try number(day[4..6]), try number(day[6..]))
  marked = clock else return Time { seconds: midnight(date), frame: :all_day }
  digits = marked.strip_suffix("Z") else marked
  if digits.size != 6 { return none }

  frame: Frame = if marked.ends_with("Z") {
    :utc
  } else if zone is some(id) {
    :zoned(id)
  } else {
    :floating
  }

  Time { seconds: midnight(date) + try clock_seconds(digits), frame }
}

// Reads a list such as an RDATE or an EXDATE. A period counts as the time when it starts.
pub fn listed_in(list: Property) -> List<Time>? {
  var found = List<Time>()
  for item in list.value.split(',') { found.push(try parse(item.cut('/').0, list.zone)) }
  found
}

// Reads an offset from UTC, such as +0530 or -000115, as seconds.
pub fn parse_offset(written: Str) -> Int? {
  bytes = written.trim().bytes
  match try bytes.first() {
    '+' => clock_seconds(bytes[1..])
    '-' => -(try clock_seconds(bytes[1..]))
    else => none
  }
}

// Reads HHMM or HHMMSS. The 60th second is a leap second.
fn clock_seconds(digits: [u8]) -> Int? {
  if digits.size is not 4 | 6 { return none }

  hours = try number(digits[..2])
  minutes = try number(digits[2..4])
  seconds = if digits.size == 6 { try number(digits[4..]) } else { 0 }
  if hours > 23 or minutes > 59 or seconds > 60 { return none }
  hours * 3600 + minutes * 60 + seconds
}

fn number(digits: [u8]) -> Int? { digits.parse_digits(10) }

pub fn midnight(date: Date) -> Int { date.day_number() * day_seconds }

// Returns the day that these seconds fall on, counted from the start of 1970.
pub fn day_of(seconds: Int) -> Int { seconds.floor_div(day_seconds) }
