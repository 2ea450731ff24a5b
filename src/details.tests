import ./component

fn event(lines: Str) -> List<Detail> {
  of(component.parse("BEGIN:VEVENT\n{lines}\nEND:VEVENT")[0], ignored: ["UID"])
}

fn alarm(lines: Str) -> Text { "BEGIN:VALARM\n{lines}\nEND:VALARM\n" }

test "order, the case of names, needless quotes and export times make no difference" {
  expect event("A:1\nB;X=1;Y=2:2\nDTSTAMP:1") == event("b;y=\"2\";x=1:2\nA:1\nDTSTAMP:2\nUID:u")
  expect event(alarm("A:1\nB:2") + alarm("C:3")) == event(alarm("C:3") + alarm("B:2\nA:1"))
}

test "values, parameters and alarms make a difference" {
  expect event("A:x") != event("A:X")
  expect event("A;P=1:x") != event("A;P=2:x")
  expect event(`A;P="1,2":x`) != event("A;P=1,2:x")
  expect event(alarm("UID:1")) != event(alarm("UID:2"))
  expect event(alarm("A:1") + "B:2") != event(alarm("A:1\nB:2"))
  expect event(alarm("A:1\nB:1") + alarm("A:2\nB:2"))
    != event(alarm("A:1\nB:2") + alarm("A:2\nB:1"))
}

test "a time differs if its zone's name stands for another definition, even in a child" {
  in_zone = [ZoneId(0), 1].map(zone => {
    child = Component { name: "A", properties: [Property { name: "B", value: "1", zone }] }
    of(Component { name: "VEVENT", children: [child] })
  })

  expect in_zone[0] != in_zone[1]
}

test "lists that differ always have a detail to show for it" (
  first: List<Bool>,
  second: List<Bool>,
) {
  a = event(first.map(value => "A:{value}").join("\n"))
  b = event(second.map(value => "A:{value}").join("\n"))
  expect (a == b) == (missing_from(a, b).is_empty() and missing_from(b, a).is_empty())
  expect missing_from(event("A:1\nB:1"), event("A:1\nA:1")) == event("A:1")
}
