// The tree of BEGIN and END blocks in an iCalendar file, such as an alarm in an event in a
// calendar.

import ./folding
import ./property { Name, Property }

pub data Component {
  name: Name,
  line: Int = 0,  // where its BEGIN is, if it was read from a file
  properties: List<Property> = [],
  children: List<Component> = [],
}

// Where a component came from.
pub data Place { file: Text, line: Int }

pub Place is Shown {
  fn text(self) -> Text { "{@file}:{@line}" }
}

// Why a file can't be used.
pub data Invalid { line: Int, reason: Text }

// Real calendars nest four deep. The limit keeps a damaged file from overflowing the stack.
const max_nesting = 100

// Returns the components at the top level of a file.
pub fn parse(file: [u8]) -> List<Component> {
  var finished = List<Component>(), open = List<Component>()
  for source in folding.unfold(file) {
    line = source.number
    parsed = parse_line(source)
    if parsed.name == "BEGIN" {
      if open.size == max_nesting {
        fail Invalid { line, reason: "components are nested more than {max_nesting} deep" }
      }

      open.push(Component { name: component_name(parsed, line), line })
    } else if parsed.name == "END" {
      name = component_name(parsed, line)
      ended = open.pop() else fail Invalid { line, reason: "END:{name} has no BEGIN" }
      if ended.name != name {
        fail Invalid { line, reason: "expected END:{ended.name}, but found END:{name}" }
      }

      if edit open.last() is some(parent) {
        parent.children.push(ended)
      } else {
        finished.push(ended)
      }
    } else {
      edit owner = open.last() else fail Invalid { line, reason: "expected BEGIN:VCALENDAR" }
      owner.properties.push(parsed)
    }
  }

  if open.last() is some(unfinished) {
    fail unfinished.invalid("has no END, so the file may have been cut short")
  }

  finished
}

fn parse_line(source: folding.Line) -> Property {
  line = source.number
  text = source.bytes.utf8() else fail Invalid { line, reason: "the text isn't UTF-8" }
  property.parse(text) else fail Invalid { line, reason: "expected a line of the form NAME:VALUE" }
}

fn component_name(marker: Property, line: Int) -> Name {
  property.name_of(marker.value.trim())
    else fail Invalid { line, reason: "expected a component's name after {marker.name}" }
}

pub fn Component.invalid(self, problem: Str) -> Invalid {
  Invalid { line: @line, reason: "this {@name} {problem}" }
}

// Returns the first of the component's own properties with this name, and never a child's.
pub fn Component.first(self, name: Str) -> read Property? {
  @properties.first_where(each => each.name == name)
}

// Like `first`, for a property that would be ambiguous if it were repeated.
pub fn Component.only(self, name: Str) -> read Property? {
  if @properties.count(each => each.name == name) > 1 { fail @invalid("has more than one {name}") }
  @first(name)
}

pub fn Component.write(self, edit file: Text) {
  file.add(folding.fold("BEGIN:{@name}"))
  for each in @properties { file.add(folding.fold(each.line())) }
  for child in @children { child.write(edit file) }
  file.add(folding.fold("END:{@name}"))
}
