fn seconds(written: Str) -> Int { times.parse(written)?.seconds else panic("it's a time") }

// Lists the repeats in the five years after the start, and checks that both lookups agree on them.
fn repeats(start: Str, written: Str) -> Text {
  rule = parse(written, seconds("{start}T090000")) else return "unsupported"
  first = day_of(seconds(start))
  var found = List<Text>(), latest: Int? = none
  for day in first - 7..first + 1827 {
    if rule.repeats_on(day) {
      found.push("{Date.from_day_number(day)}".replace("-", ""))
      latest = day
    }

    if day % 10 == 0 or latest == day { expect rule.last_repeat(day) == latest }
  }

  found.join(" ")
}

// These are from RFC 5545, 3.8.5.3, some with a COUNT added to keep them short.
test "the RFC's daily and weekly examples" {
  expect repeats("19970902", "FREQ=DAILY;INTERVAL=10;COUNT=5")
    == "19970912 19970922 19971002 19971012"
  expect repeats("19970902", "FREQ=WEEKLY;COUNT=3") == "19970909 19970916"
  expect repeats("19970805", "FREQ=WEEKLY;INTERVAL=2;COUNT=4;BYDAY=TU,SU;WKST=MO")
    == "19970810 19970819 19970824"
  expect repeats("19970805", "FREQ=WEEKLY;INTERVAL=2;COUNT=4;BYDAY=TU,SU;WKST=SU")
    == "19970817 19970819 19970831"
}

test "the RFC's monthly examples" {
  expect repeats("19970907", "FREQ=MONTHLY;INTERVAL=2;COUNT=4;BYDAY=1SU,-1SU")
    == "19970928 19971102 19971130"
  expect repeats("19970928", "FREQ=MONTHLY;BYMONTHDAY=-3;COUNT=3") == "19971029 19971128"
  expect repeats("19980213", "FREQ=MONTHLY;BYDAY=FR;BYMONTHDAY=13;COUNT=3") == "19980313 19981113"
  expect repeats("19970929", "FREQ=MONTHLY;BYDAY=MO,TU,WE,TH,FR;BYSETPOS=-2;COUNT=4")
    == "19971030 19971127 19971230"
  expect repeats("20070115", "FREQ=MONTHLY;BYMONTHDAY=15,30;COUNT=5")
    == "20070130 20070215 20070315 20070330"
}

test "the RFC's yearly examples" {
  expect repeats("19970610", "FREQ=YEARLY;COUNT=4;BYMONTH=6,7") == "19970710 19980610 19980710"
  expect repeats("19970519", "FREQ=YEARLY;BYDAY=20MO;COUNT=3") == "19980518 19990517"
  expect repeats("19961105", "FREQ=YEARLY;INTERVAL=4;BYMONTH=11;BYDAY=TU;BYMONTHDAY=2,3,4,5,6,7,8")
    == "20001107"
}

test "a day that a month or a year lacks is skipped" {
  expect repeats("20270131", "FREQ=MONTHLY;COUNT=3") == "20270331 20270531"
  expect repeats("20280229", "freq=yearly;") == "20320229"
  expect repeats("20270101", "FREQ=YEARLY;BYMONTH=2;BYMONTHDAY=30") == ""
}

test "extreme rules and dates are handled" {
  expect repeats("20270101", "FREQ=DAILY;COUNT=1") == ""
  expect repeats("20270101", "FREQ=DAILY;INTERVAL=9223372036854775807") == ""
  expect repeats("99991220", "FREQ=WEEKLY;COUNT=9223372036854775807") == "99991227"
  expect repeats("00000101", "FREQ=WEEKLY;BYDAY=SA,SU;COUNT=3") == "00000102 00000108"
}

test "a rule that can't be followed exactly isn't followed at all" {
  expect repeats("20270101", "FREQ=DAILY;COUNT=2;BYHOUR=9;BYMINUTE=0;BYSECOND=0") == "20270102"

  part = each("BYHOUR=9,10", "BYWEEKNO=1", "INTERVAL=0", "BYDAY=1MO", "BYDAY=é", "BYMONTH=13", "X")
  expect repeats("20270101", "FREQ=WEEKLY;{part}") == "unsupported"
  expect repeats("20270101", each("", "FREQ=HOURLY", "FREQ=DAILY;FREQ=DAILY")) == "unsupported"
}
