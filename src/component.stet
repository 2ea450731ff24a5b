// The tree of BEGIN and END blocks in an iCalendar file, such as an alarm in an event in a
// calendar.

import ./folding
import ./property { Name, Property }

pub data Component {
  name: Name,
  line: Int = 0,  // where its BEGIN is, if it was read from a file
  properties: List<Property> = [],
  children: List<Component> = [],
}

// Where a component came from.
pub data Place { file: Text, line: Int }

pub Place is Shown {
  fn text(self) -> Text { "{@file}:{@line}" }
}

// Why a file can't be used.
pub data Invalid { line: Int, reason: Text }

// Real calendars nest four deep. The limit keeps a damaged file from overflowing the stack.
const max_nesting = 100

// Returns the components at the top level of a file.
pub fn parse(file: [u8]) -> List<Component> {
  var finished = List<Component>(), open = List<Component>()
  for source in folding.unfold(file) {
    line = source.number
    parsed = parse_line(source)
    if parsed.name == "BEGIN" {
      if open.size == max_nesting {
        fail Invalid { line, reason: "components are nested more than {max_nesting} deep" }
      }

      open.push(Component { name: component_name(parsed, line), line })
    } else if parsed.name == "END" {
      name = component_name(parsed, line)
      ended = open.pop() else fail Invalid { line, reason: "END:{name} has no BEGIN" }
      if ended.name != name {
        fail Invalid { line, reason: "expected END:{ended.name}, but found END:{name}" }
      }

      if edit open.last() is some(parent) {
        parent.children.push(ended)
      } else {
        finished.push(ended)
      }
    } else {
      edit owner = open.last() else fail Invalid { line, reason: "expected BEGIN:VCALENDAR" }
      owner.properties.push(parsed)
    }
  }

  if open.last() is some(unfinished) {
    fail unfinished.invalid("has no END, so the file may have been cut short")
  }

  finished
}

fn parse_line(source: folding.Line) -> Property {
  line = source.number
  text = source.bytes.utf8() else fail Invalid { line, reason: "the text isn't UTF-8" }
  property.parse(text) else fail Invalid { line, reason: "expected a line of the form NAME:VALUE" }
}

fn component_name(marker: Property, line: Int) -> Name {
  property.name_of(marker.value.trim())
    else fail Invalid { line, reason: "expected a component's name after {marker.name}" }
}

pub fn Component.invalid(self, problem: Str) -> Invalid {
  Invalid { line: @line, reason: "this {@name} {problem}" }
}

// Returns the first of the component's own properties with this name, and never a child's.
pub fn Component.first(self, name: Str) -> read Property? {
  @properties.first_where(each => each.name == name)
}

// Like `first`, for a property that would be ambiguous if it were repeated.
pub fn Component.only(self, name: Str) -> read Property? {
  if @properties.count(each => each.name == name) > 1 { fail @invalid("has more than one {name}") }
  @first(name)
}

// The content lines that stand for a component, before they're folded.
pub spec fn lines_of(whole: Component) -> [[u8]] {
  ["BEGIN:" + whole.name]
    + whole.properties.map(each => property.written(each))
    + whole.children.flat_map(child => lines_of(child))
    + ["END:" + whole.name]
}

// `file` is `before`, followed by these lines.
pub spec fn adds_lines(before: [u8], lines: [[u8]], file: [u8]) -> Bool {
  opaque
  before.is_prefix_of(file) and folding.is_folded(file[before.size..], lines)
}

proof fn additions_join(start: [u8], first: [[u8]], middle: [u8], second: [[u8]], end: [u8]) {
  require adds_lines(start, first, middle), adds_lines(middle, second, end)
  claim adds_lines(start, first + second, end)

  prove end[start.size..] == middle[start.size..] + end[middle.size..]

  folding.folded_files_join(middle[start.size..], first, end[middle.size..], second)
}

fn add_line(edit file: Text, line: Str) {
  proved require folding.is_content_line(line)
  claim adds_lines(old file, [line], file)

  file.add(folding.fold(line))
}

pub fn Component.write(self, edit file: Text) {
  claim adds_lines(old file, lines_of(self), file)

  add_line(edit file, "BEGIN:{@name}")
  spec var lines: [[u8]] = ["BEGIN:" + @name]
  for at, each in @properties {
    invariant lines == ["BEGIN:" + @name] + @properties[..at].map(done => property.written(done))
    invariant adds_lines(old file, lines, file)

    spec before = file
    add_line(edit file, each.line())
    proof additions_join(old file, lines, before, [property.written(each)], file)
    spec lines = lines + [property.written(each)]
  }

  spec head = lines
  for at, child in @children {
    invariant lines == head + @children[..at].flat_map(done => lines_of(done))
    invariant adds_lines(old file, lines, file)

    spec before = file
    child.write(edit file)
    proof additions_join(old file, lines, before, lines_of(child), file)
    spec lines = lines + lines_of(child)
  }

  spec before = file
  add_line(edit file, "END:{@name}")
  proof additions_join(old file, lines, before, ["END:" + @name], file)
}
