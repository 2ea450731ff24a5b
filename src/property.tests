test "a line is split at the first colon that's outside quotes" {
  line = `attendee;cn="Ng; Wei: Head";Role=CHAIR:mailto:"ng"@school.example`
  property = parse(line) else panic("it's a content line")
  expect property.parameter("CN") == "Ng; Wei: Head"
  expect property.parameter("RSVP") is none
  expect property.value == `mailto:"ng"@school.example`
  expect property.line() == `ATTENDEE;CN="Ng; Wei: Head";ROLE=CHAIR:mailto:"ng"@school.example`
}

test "a value may be empty, and keeps its spaces and escapes" {
  line = each("SUMMARY:", "SUMMARY: a ", `SUMMARY:a\, b\N`, `X-A;B=:試験`, `X-A;B="1","2":c`)
  expect parse(line)?.line() == line
}

test "what isn't a content line is refused" {
  line = each("", "SUMMARY", ":a", "A B:c", "A;B:c", "A;=b:c", `A;B="c:d`, "A:b\rEND:VEVENT", "é:a")
  expect parse(line) is none and parse("A:b\nEND:VEVENT") is none
}

test "escapes are undone, and a backslash that escapes nothing is kept" {
  expect Property { name: "A", value: `a\,b\;c\\n\nd\Ne\x\` }.unescaped() == "a,b;c\\n\nd\ne\\x\\"
}

test "any text can be a value" (text: Text) {
  expect parse(of_text("A", text).line())?.unescaped() == text.replace("\r", "")
}
