import ./samples { block, fixed_zone, new_york }

// Returns how many minutes the zone is ahead of UTC at a local time.
fn offset_at(definition: Str, local: Str) -> Int? {
  clock = try of(component.parse(definition)[0])
  seconds = times.parse(local)?.seconds else panic("it's a time")
  (seconds - clock.to_utc(seconds)) / 60
}

test "a skipped time has the offset from before, and a repeated one means the first" {
  expect offset_at(new_york, each("20270314T015959", "20270314T023000")) == -300
  expect offset_at(new_york, each("20270314T030000", "20271107T013000")) == -240
  expect offset_at(new_york, "20271107T020000") == -300
}

test "a rule holds up to and including its UNTIL" {
  expect offset_at(new_york, each("20060402T030000", "20071030T120000")) == -240
  expect offset_at(new_york, each("20060320T120000", "20061029T020000")) == -300
}

test "times before the first change and far in the future have an offset" {
  expect offset_at(new_york, "00000701T120000") == -300
  expect offset_at(new_york, "99990701T120000") == -240
  expect offset_at(fixed_zone("Nepal", "+0545"), each("19000101", "99991231T235959")) == 345
}

fn part(name: Str, from: Str, to: Str, onsets: Str) -> Text {
  block(name, ["TZOFFSETFROM:{from}", "TZOFFSETTO:{to}", onsets])
}

test "a southern zone as Outlook writes it, with both parts starting in 1601" {
  sydney = block("VTIMEZONE", [
    part(
      "STANDARD",
      "+1100",
      "+1000",
      "DTSTART:16010101T030000\nRRULE:FREQ=YEARLY;BYDAY=1SU;BYMONTH=4",
    ),
    part(
      "DAYLIGHT",
      "+1000",
      "+1100",
      "DTSTART:16010101T020000\nRRULE:FREQ=YEARLY;BYDAY=1SU;BYMONTH=10",
    ),
  ])

  expect offset_at(sydney, each("20270115T090000", "20271003T030000")) == 660
  expect offset_at(sydney, each("20270404T030000", "20271002T090000")) == 600
}

test "changes may be listed by date, in any order" {
  listed = block("VTIMEZONE", [
    part(
      "STANDARD",
      "+0100",
      "+0000",
      "DTSTART:20250223T030000\nRDATE:20270207T030000,20260215T030000",
    ),
    part("DAYLIGHT", "+0000", "+0100", "DTSTART:20250406T020000\nRDATE:20260322T020000"),
  ])

  expect offset_at(listed, each("20260301", "20270301")) == 0
  expect offset_at(listed, each("20260101", "20270101")) == 60
}

test "a definition that can't be followed gives no clock" {
  expect offset_at(block("VTIMEZONE", []), "20270101") is none
  expect offset_at(fixed_zone("A", "east"), "20270101") is none
  expect offset_at(new_york.replace("BYDAY=2SU", "BYWEEKNO=10"), "20270101") is none
}
