import ./plain_days {
  Change, Day, PlainClock, days_of, weekday_codes, written_offset, written_time,
}
import ./samples { block, fixed_zone, new_york }

// Returns how many minutes the zone is ahead of UTC at a local time.
fn offset_at(definition: Str, local: Str) -> Int? {
  clock = try of(component.parse(definition)[0])
  seconds = times.parse(local)?.seconds else panic("it's a time")
  (seconds - clock.to_utc(seconds)) / 60
}

test "a skipped time has the offset from before, and a repeated one means the first" {
  expect offset_at(new_york, each("20270314T015959", "20270314T023000")) == -300
  expect offset_at(new_york, each("20270314T030000", "20271107T013000")) == -240
  expect offset_at(new_york, "20271107T020000") == -300
}

test "a rule holds up to and including its UNTIL" {
  expect offset_at(new_york, each("20060402T030000", "20071030T120000")) == -240
  expect offset_at(new_york, each("20060320T120000", "20061029T020000")) == -300
}

test "times before the first change and far in the future have an offset" {
  expect offset_at(new_york, "00000701T120000") == -300
  expect offset_at(new_york, "99990701T120000") == -240
  expect offset_at(fixed_zone("Nepal", "+0545"), each("19000101", "99991231T235959")) == 345
}

fn part(name: Str, from: Str, to: Str, onsets: Str) -> Text {
  block(name, ["TZOFFSETFROM:{from}", "TZOFFSETTO:{to}", onsets])
}

test "a southern zone as Outlook writes it, with both parts starting in 1601" {
  sydney = block("VTIMEZONE", [
    part(
      "STANDARD",
      "+1100",
      "+1000",
      "DTSTART:16010101T030000\nRRULE:FREQ=YEARLY;BYDAY=1SU;BYMONTH=4",
    ),
    part(
      "DAYLIGHT",
      "+1000",
      "+1100",
      "DTSTART:16010101T020000\nRRULE:FREQ=YEARLY;BYDAY=1SU;BYMONTH=10",
    ),
  ])

  expect offset_at(sydney, each("20270115T090000", "20271003T030000")) == 660
  expect offset_at(sydney, each("20270404T030000", "20271002T090000")) == 600
}

test "changes may be listed by date, in any order" {
  listed = block("VTIMEZONE", [
    part(
      "STANDARD",
      "+0100",
      "+0000",
      "DTSTART:20250223T030000\nRDATE:20270207T030000,20260215T030000",
    ),
    part("DAYLIGHT", "+0000", "+0100", "DTSTART:20250406T020000\nRDATE:20260322T020000"),
  ])

  expect offset_at(listed, each("20260301", "20270301")) == 0
  expect offset_at(listed, each("20260101", "20270101")) == 60
}

test "a definition that can't be followed gives no clock" {
  expect offset_at(block("VTIMEZONE", []), "20270101") is none
  expect offset_at(fixed_zone("A", "east"), "20270101") is none
  expect offset_at(new_york.replace("BYDAY=2SU", "BYWEEKNO=10"), "20270101") is none

  exclusion = each("EXDATE:20270314T020000", "EXRULE:FREQ=YEARLY")
  expect offset_at(new_york.replace("BYDAY=2SU", "BYDAY=2SU\n{exclusion}"), "20270101") is none
}

// The rest of this file makes up a zone's history, writes it as a VTIMEZONE, and compares what's
// read from that with the plain list of its changes.

type Quarters = Int where -48 <= it <= 56
type Saving = Int where it is -60 | 30 | 60 | 120  // minutes, which are negative in Ireland
type Ordinal = Int where it is -1 | 1 | 2
type WeekdayNumber = Int where 0 <= it <= 6
type Hour = Int where 0 <= it <= 23

// The ways of writing that a change comes once in each of an era's years.
type Notation = until_utc | until_local | until_date | count | listed | listed_in_utc | separate

data Yearly { ordinal: Ordinal, weekday: WeekdayNumber, hour: Hour, notation: Notation }

// Three years, which begin with a new offset on 15 January, and change in April and October.
data Era { offset: Quarters, saving: Saving, april: Yearly, october: Yearly }

const days = days_of(2023, 2031)

// Returns the local times of the change in the three years from `first_year`.
fn Yearly.onsets(self, month: Int, first_year: Int) -> List<Int> {
  List.filled_by(3, later => {
    same = days.filter(day => {
      (day.year, day.month, day.weekday) == (first_year + later, month, @weekday)
    })

    day = same[if @ordinal > 0 { @ordinal - 1 } else { same.size - 1 }]
    day.number * 86_400 + @hour * 3600
  })
}

fn parts_for(from: Int, to: Int, onsets: [Text]) -> List<Text> {
  name = if to > from { "DAYLIGHT" } else { "STANDARD" }
  onsets.map(lines => part(name, written_offset(from), written_offset(to), lines))
}

fn Yearly.parts(self, month: Int, onsets: [Int], from: Int, to: Int) -> List<Text> {
  local = onsets.map(onset => written_time(days, onset))
  utc = onsets.map(onset => "{written_time(days, onset - from)}Z")
  start = "DTSTART:{local[0]}"
  rule = "{start}\nRRULE:FREQ=YEARLY;BYMONTH={month};BYDAY={@ordinal}{weekday_codes[@weekday]}"
  lines: List<Text> = match @notation {
    :until_utc => ["{rule};UNTIL={utc[2]}"]
    :until_local => ["{rule};UNTIL={local[2]}"]
    :until_date => ["{rule};UNTIL={local[2][..8]}"]
    :count => ["{rule};COUNT=3"]
    :listed => ["{start}\nRDATE:{local[2]},{local[1]}"]
    :listed_in_utc => ["{start}\nRDATE:{utc[1]}\nRDATE:{utc[2]}"]
    :separate => local.map(onset => "DTSTART:{onset}")
  }

  parts_for(from, to, lines)
}

// Returns the STANDARD and DAYLIGHT parts of a history that begins in 2024, and its changes.
fn history(first_offset: Int, eras: [Era]) -> (List<Text>, PlainClock) {
  var parts = List<Text>(), plain = PlainClock { first_offset }, before = first_offset
  for at, era in eras {
    year = 2024 + 3 * at
    base = era.offset * 900
    saved = base + era.saving * 60
    begins = days.filter(day => day.year == year)[14].number * 86_400
    parts.extend(parts_for(before, base, ["DTSTART:{written_time(days, begins)}"]))
    plain.changes.push(Change { at: begins - before, offset: base })
    for (yearly, month, from, to) in [(era.april, 4, base, saved), (era.october, 10, saved, base)] {
      onsets = yearly.onsets(month, year)
      parts.extend(yearly.parts(month, onsets, from, to))
      plain.changes.extend(onsets.map(onset => Change { at: onset - from, offset: to }))
    }

    before = base
  }

  plain.changes.sort_by(change => change.at)
  (parts, plain)
}

test "a local time is the moment that a plain list of the zone's changes gives" (
  first_offset: Quarters,
  earlier: Era,
  later: Era,
  is_reversed: Bool,
) {
  (parts, plain) = history(first_offset * 900, [earlier, later])
  definition = block("VTIMEZONE", if is_reversed { parts.reversed() } else { parts })
  clock = of(component.parse(definition)[0]) else panic("it can be followed")

  // These are both edges of each skipped or repeated stretch, and days either side. The last two
  // are over a year on, when a rule that had failed to end would have changed the clocks again.
  for change in plain.changes {
    for edge in [change.at + plain.offset_at(change.at - 1), plain.shows(change.at)] {
      for local in [-86_400, -1, 0, 1, 86_400, 400 * 86_400, 600 * 86_400].map(
        step => edge + step
      ) {
        expect clock.to_utc(local) == plain.moment_of(local)
      }
    }
  }
}
