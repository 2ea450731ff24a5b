test "each form of a time is read" {
  expect parse("19700102", 3) == Time { seconds: 86_400, frame: :all_day }
  expect parse("19700101T010203") == Time { seconds: 3723, frame: :floating }
  expect parse("19691231T235959", 3) == Time { seconds: -1, frame: :zoned(3) }
  expect parse("20270301T090000Z", 3) == Time { seconds: 1_803_891_600, frame: :utc }
}

test "a time that doesn't exist is refused" {
  expect parse(each("", "2027-03-01", "20270229", "20271301", "2027030é", "+0270301")) is none
  expect parse("20270301T" + each("", "0900", "240000", "096000", "090061", "090000+01")) is none
}

test "a list may hold periods" {
  list = Property { name: "RDATE", value: "19700101T000001Z/PT1H,19700101T000002Z" }
  expect listed_in(list)?.map(each => each.seconds) == [1, 2]
  expect listed_in(Property { name: "RDATE", value: "19700101,soon" }) is none
}

test "offsets are read" {
  expect parse_offset("+0530") == 19_800 and parse_offset("-000115") == -75
  expect parse_offset(each("", "0530", "+5", "+05:30")) is none
}
