const nested = """
  BEGIN:VCALENDAR
  begin:vevent
  UID:concert
  BEGIN:VALARM
  UID:reminder
  TRIGGER:-PT1H
  END:VALARM
  SUMMARY:Spring
    concert
  END:VEvent
  END:VCALENDAR
  """

test "an alarm's properties are its own, and the event goes on after it" {
  event = parse(nested)[0].children[0]
  expect event.name == "VEVENT" and event.line == 2
  expect event.only("UID")?.value == "concert"
  expect event.first("SUMMARY")?.value == "Spring concert"
  expect event.first("TRIGGER") is none
  expect event.children[0].first("UID")?.value == "reminder"
}

test "a component is written with its properties before its children" {
  var file = ""
  parse(nested)[0].children[0].write(edit file)
  expect file
    == "BEGIN:VEVENT\r\nUID:concert\r\nSUMMARY:Spring concert\r\n"
      + "BEGIN:VALARM\r\nUID:reminder\r\nTRIGGER:-PT1H\r\nEND:VALARM\r\nEND:VEVENT\r\n"
}

fn refusal(file: [u8]) -> Text {
  _ = parse(file) catch e { return "{e.line}: {e.reason}" }
  "accepted"
}

test "a damaged file is refused, with the line at fault" {
  expect refusal("BEGIN:A\nBEGIN:B\nEND:A") == "3: expected END:B, but found END:A"
  expect refusal("BEGIN:A\nEND:A\nEND:A") == "3: END:A has no BEGIN"
  expect refusal("BEGIN:A\nBEGIN:B\nX:1")
    == "2: this B has no END, so the file may have been cut short"
  expect refusal("X:1") == "1: expected BEGIN:VCALENDAR"
  expect refusal("<html>") == "1: expected a line of the form NAME:VALUE"
  expect refusal("BEGIN:") == "1: expected a component's name after BEGIN"
  expect refusal(concat(["BEGIN:A\nX:", [0xe9], "\nEND:A"])) == "2: the text isn't UTF-8"
}

test "nesting is limited" {
  expect refusal("BEGIN:A\n".repeat(100) + "END:A\n".repeat(100)) == "accepted"
  expect refusal("BEGIN:A\n".repeat(101)) == "101: components are nested more than 100 deep"
}

table Fragment | text: Str {
  letter       | "a"
  space        | " "
  tab          | "\t"
  punctuation  | `:;,\n`
  marker       | "END:VEVENT"
  order_mark   | "\u{feff}"
  three_bytes  | "試"
  four_bytes   | "🎓"
}

type Repeats = Int where 0 <= it <= 80
type Runs = List<(Fragment, Repeats)>

// A component is drawn as the steps that build it. A long name makes its BEGIN and END fold too.
type Step = begin(Repeats) | end | property(parameter: Runs?, value: Runs)

fn text_of(runs: Runs) -> Text {
  runs.map(((fragment, count)) => fragment.text.repeat(count)).join("")
}

fn build(steps: [Step]) -> Component {
  var open: List<Component> = [Component { name: "VCALENDAR" }]
  for step in steps + List.filled(steps.size, Step.end) {
    match step {
      :begin(length) => open.push(Component { name: "V" + "X".repeat(length) })
      :end => if open.size > 1 {
        ended = open.remove(open.size - 1)
        open[open.size - 1].children.push(ended)
      }
      :property(parameter, value) => {
        var added = Property { name: "X-A", value: text_of(value) }
        if parameter is some(runs) {
          added.parameters.push(property.Parameter { name: "B", value: "\"{text_of(runs)}\"" })
        }

        open[open.size - 1].properties.push(added)
      }
    }
  }

  open[0]
}

fn without_line_numbers(whole: Component) -> Component {
  Component { ..whole, line: 0, children: whole.children.map(child => without_line_numbers(child)) }
}

test "the program's own reader gets back any component that's written" (steps: List<Step>) {
  whole = build(steps.first_items(max_nesting - 1))
  var file = ""
  whole.write(edit file)
  expect parse(file).map(read => without_line_numbers(read)) == [whole]
}
