import ./plain_days { Day, days_of, weekday_codes }

fn seconds(written: Str) -> Int { times.parse(written)?.seconds else panic("it's a time") }

// Lists the repeats in the five years after the start, and checks that both lookups agree on them.
fn repeats(start: Str, written: Str) -> Text {
  rule = parse(written, seconds("{start}T090000")) else return "unsupported"
  first = day_of(seconds(start))
  var found = List<Text>(), latest: Int? = none
  for day in first - 7..first + 1827 {
    if rule.repeats_on(day) {
      found.push("{Date.from_day_number(day)}".replace("-", ""))
      latest = day
    }

    if day % 10 == 0 or latest == day { expect rule.last_repeat(day) == latest }
  }

  found.join(" ")
}

// These are from RFC 5545, 3.8.5.3, some with a COUNT added to keep them short.
test "the RFC's daily and weekly examples" {
  expect repeats("19970902", "FREQ=DAILY;INTERVAL=10;COUNT=5")
    == "19970912 19970922 19971002 19971012"
  expect repeats("19970902", "FREQ=WEEKLY;COUNT=3") == "19970909 19970916"
  expect repeats("19970805", "FREQ=WEEKLY;INTERVAL=2;COUNT=4;BYDAY=TU,SU;WKST=MO")
    == "19970810 19970819 19970824"
  expect repeats("19970805", "FREQ=WEEKLY;INTERVAL=2;COUNT=4;BYDAY=TU,SU;WKST=SU")
    == "19970817 19970819 19970831"
}

test "the RFC's monthly examples" {
  expect repeats("19970907", "FREQ=MONTHLY;INTERVAL=2;COUNT=4;BYDAY=1SU,-1SU")
    == "19970928 19971102 19971130"
  expect repeats("19970928", "FREQ=MONTHLY;BYMONTHDAY=-3;COUNT=3") == "19971029 19971128"
  expect repeats("19980213", "FREQ=MONTHLY;BYDAY=FR;BYMONTHDAY=13;COUNT=3") == "19980313 19981113"
  expect repeats("19970929", "FREQ=MONTHLY;BYDAY=MO,TU,WE,TH,FR;BYSETPOS=-2;COUNT=4")
    == "19971030 19971127 19971230"
  expect repeats("20070115", "FREQ=MONTHLY;BYMONTHDAY=15,30;COUNT=5")
    == "20070130 20070215 20070315 20070330"
}

test "the RFC's yearly examples" {
  expect repeats("19970610", "FREQ=YEARLY;COUNT=4;BYMONTH=6,7") == "19970710 19980610 19980710"
  expect repeats("19970519", "FREQ=YEARLY;BYDAY=20MO;COUNT=3") == "19980518 19990517"
  expect repeats("19961105", "FREQ=YEARLY;INTERVAL=4;BYMONTH=11;BYDAY=TU;BYMONTHDAY=2,3,4,5,6,7,8")
    == "20001107"
}

test "a day that a month or a year lacks is skipped" {
  expect repeats("20270131", "FREQ=MONTHLY;COUNT=3") == "20270331 20270531"
  expect repeats("20280229", "freq=yearly;") == "20320229"
  expect repeats("20270101", "FREQ=YEARLY;BYMONTH=2;BYMONTHDAY=30") == ""
}

test "extreme rules and dates are handled" {
  expect repeats("20270101", "FREQ=DAILY;COUNT=1") == ""
  expect repeats("20270101", "FREQ=DAILY;INTERVAL=9223372036854775807") == ""
  expect repeats("99991220", "FREQ=WEEKLY;COUNT=9223372036854775807") == "99991227"
  expect repeats("00000101", "FREQ=WEEKLY;BYDAY=SA,SU;COUNT=3") == "00000102 00000108"
}

test "a rule that can't be followed exactly isn't followed at all" {
  expect repeats("20270101", "FREQ=DAILY;COUNT=2;BYHOUR=9;BYMINUTE=0;BYSECOND=0") == "20270102"

  part = each("BYHOUR=9,10", "BYWEEKNO=1", "INTERVAL=0", "BYDAY=1MO", "BYDAY=é", "BYMONTH=13", "X")
  expect repeats("20270101", "FREQ=WEEKLY;{part}") == "unsupported"
  expect repeats("20270101", each("", "FREQ=HOURLY", "FREQ=DAILY;FREQ=DAILY")) == "unsupported"
}

// The rest of this file compares generated rules with a plain reading of RFC 5545, 3.3.10.

// The years after these include 1970, where day numbers change sign, and both kinds of century.
table FirstYear | year: Int {
  before_1970   | 1968
  before_2000   | 1998
  present       | 2027
  before_2100   | 2098
}

type DayOfYear = Int where 0 <= it <= 364
type WeekdayNumber = Int where 0 <= it <= 6
type Month = Int where 1 <= it <= 12
type MonthDay = Int where -31 <= it <= 31 and it != 0
type Ordinal = Int where -53 <= it <= 53 and it != 0
type Position = Int where -8 <= it <= 8 and it != 0
type Interval = Int where 1 <= it <= 4
type Count = Int where 1 <= it <= 40

data DraftRule {
  first_year: FirstYear = :present,
  start: DayOfYear = 30,
  frequency: Frequency,
  interval: Interval = 1,
  week_start: WeekdayNumber? = none,
  count: Count? = none,
  months: List<Month> = [],
  month_days: List<MonthDay> = [],
  weekdays: List<(WeekdayNumber, Ordinal?)> = [],
  positions: List<Position> = [],
}

fn by_part(name: Str, items: [Text]) -> Text {
  if items.is_empty() { "" } else { ";{name}={items.join(",")}" }
}

fn DraftRule.written(self) -> Text {
  var text = "FREQ={@frequency.name.upper_ascii()}"
  if @interval > 1 { text.add(";INTERVAL={@interval}") }
  if @week_start is some(day) { text.add(";WKST={weekday_codes[day]}") }
  if @count is some(count) { text.add(";COUNT={count}") }
  weekdays =
    @weekdays.map(((day, ordinal)) => (ordinal.map(n => "{n}") else "") + weekday_codes[day])
  text.add(by_part("BYDAY", weekdays))
  text.add(by_part("BYMONTH", @months.map(n => "{n}")))
  text.add(by_part("BYMONTHDAY", @month_days.map(n => "{n}")))
  text.add(by_part("BYSETPOS", @positions.map(n => "{n}")))
  text
}

// 1 is the first, and -1 is the last.
fn nth(days: [Day], position: Int) -> Day? {
  days.get(if position > 0 { position - 1 } else { days.size + position })
}

// Returns the days of one month or year that BYDAY names.
fn DraftRule.by_weekday(self, days: [Day]) -> List<Day> {
  @weekdays.flat_map(((weekday, ordinal)) => {
    same = days.filter(day => day.weekday == weekday)
    if ordinal is some(position) { [position].filter_map(at => nth(same, at)) } else { same }
  })
}

// Returns the numbers of the days that pass BYMONTH, BYMONTHDAY and BYDAY.
fn DraftRule.passing(self, days: [Day], start: Day) -> Set<Int> {
  var by_date = Set<Day>(), by_weekday = Set<Day>()
  for month in days.chunks_by(day => day.month) {
    by_date.extend(@month_days.filter_map(at => nth(month, at)))
  }

  is_by_year = @frequency is :yearly and @months.is_empty()
  for span in days.chunks_by(day => if is_by_year { day.year } else { day.month }) {
    by_weekday.extend(@by_weekday(span))
  }

  Set.of(
    days
      .filter(day => {
        is_like_start = match @frequency {
          :daily => true
          :weekly => day.weekday == start.weekday
          :monthly => day.day == start.day
          :yearly => day.day == start.day and (day.month == start.month or not @months.is_empty())
        }

        (@months.is_empty() or @months.has(day.month))
          and (@month_days.is_empty() or by_date.has(day))
          and (@weekdays.is_empty() or by_weekday.has(day))
          and (is_like_start or not @month_days.is_empty() or not @weekdays.is_empty())
      })
      .map(day => day.number)
  )
}

// Lists the repeats, a period at a time. `days` has to begin before the start's period.
fn DraftRule.plain_repeats(self, days: [Day], start: Day) -> List<Int> {
  var periods: List<List<Day>> = [[]]
  for day in days {
    is_first = match @frequency {
      :daily => true
      :weekly => day.weekday == (@week_start else 0)
      :monthly => day.day == 1
      :yearly => day.day == 1 and day.month == 1
    }

    if is_first and day.number <= start.number { periods.clear() }
    if is_first { periods.push([]) }
    periods[periods.size - 1].push(day)
  }

  passing = @passing(days, start)
  var found = List<Int>()
  for at in 0..periods.size by @interval {
    set = periods[at].filter(day => passing.has(day.number))
    for day in set {
      is_picked = @positions.is_empty() or @positions.any(position => nth(set, position) == day)
      if is_picked and day.number > start.number { found.push(day.number) }
    }
  }

  // The start is the first of COUNT.
  if @count is some(count) { found.truncate(count - 1) }
  found
}

fn expect_plain_repeats(draft: DraftRule) {
  days = days_of(draft.first_year.year - 1, draft.first_year.year + 4)
  start = days.filter(day => day.year == draft.first_year.year)[draft.start]

  // A daily or weekly rule can't ask for the first Monday.
  parsed = parse(draft.written(), start.number * 86_400 + 9 * 3600)
  has_ordinal = draft.weekdays.any(((_, ordinal)) => ordinal is not none)
  expect (parsed is none) == (has_ordinal and draft.frequency is :daily | :weekly)
  rule = parsed else return

  // The model's last week may be cut short, so it's left out.
  end = days[days.size - 8].number
  expected = draft.plain_repeats(days, start).filter(day => day <= end)
  var found = List<Int>(), limit = end
  while rule.last_repeat(limit) is some(day) {
    found.push(day)
    limit = day - 1
  }

  expect found.reversed() == expected
  for near in [start.number] + expected.first_items(10) + expected.last_items(10) + [end - 1] {
    for day in near - 1..=min(near + 1, end) { expect rule.repeats_on(day) == expected.has(day) }
  }
}

test "a rule repeats on the days that a plain reading of the RFC gives" (draft: DraftRule) {
  expect_plain_repeats(draft)
}

// A generated rule often has so many parts that no day passes them all, so these have few.
test "so does a rule with each mix of parts" {
  expect_plain_repeats(DraftRule {
    frequency: each(Frequency.all),
    interval: each(1, 2),
    months: if each(false, true) { [2, 12] } else { [] },
    month_days: if each(false, true) { [-1, 1, 29] } else { [] },
    weekdays: if each(false, true) { [(1, none), (6, none)] } else { [] },
    positions: if each(false, true) { [-1, 2] } else { [] },
  })
}

test "so does a rule for the first or last of each weekday" {
  ordinal: Ordinal = each(-53, -5, -1, 1, 5, 53)
  weekdays = List.filled_by(7, day => (WeekdayNumber(day), some(ordinal)))
  expect_plain_repeats(DraftRule { frequency: each(Frequency.monthly, Frequency.yearly), weekdays })
}
