// One content line, such as `DTSTART;TZID=Asia/Tokyo:20270301T090000` (RFC 5545, 3.1). Names are
// put in upper case. Values keep their quotes and escapes, so they're written just as they came.

import ./folding

pub type Name = Text where is_name(it)

// What followed a line break would be read as a line of its own. Some readers would take a
// carriage return alone for one.
pub type Value = Text where not it.has('\r') and not it.has('\n')

pub data Parameter { name: Name, value: Value }

pub data Property {
  name: Name,
  parameters: List<Parameter> = [],
  value: Value,

  // Which time zone its TZID parameter stands for, since a name alone doesn't tell across files.
  zone: ZoneId? = none,
}

pub type ZoneId = Size

const name_characters = ascii_set_where(c => c is 'a'..='z' | 'A'..='Z' | '0'..='9' | '-' | '_')

fn is_name(text: Str) -> Bool {
  not text.is_empty() and text.bytes.all(c => name_characters.has(c))
}

pub fn name_of(text: Str) -> Name? { Name.of(text.upper_ascii()) }

// Returns none if this isn't a content line.
pub fn parse(line: Str) -> Property? {
  var fields = List<Str>(), start = 0, is_quoted = false
  for at, c in line.bytes {
    if c == '"' { is_quoted = not is_quoted }
    if is_quoted or c is not ';' | ':' { continue }

    fields.push(line[start..at])
    start = at + 1
    if c == ':' { return from_fields(fields[0], fields[1..], line[start..]) }
  }

  none
}

fn from_fields(name: Str, parameter_fields: [Str], value: Str) -> Property? {
  var parameters = List<Parameter>()
  for field in parameter_fields {
    (key, some(setting)) = field.cut('=') else return none
    parameters.push(Parameter { name: try name_of(key), value: try Value.of(copy setting) })
  }

  Property { name: try name_of(name), parameters, value: try Value.of(copy value) }
}

// Returns the line, before it's folded.
pub fn Property.line(self) -> Text {
  claim result == written(self) and folding.is_content_line(result)

  var line: Text = copy @name
  for parameter in @parameters { line.add(";{parameter.name}={parameter.value}") }
  line.add(":{@value}")
  line
}

pub spec fn written(whole: Property) -> [u8] {
  whole.name
    + whole.parameters.flat_map(each => ";" + each.name + "=" + each.value)
    + ":"
    + whole.value
}

// Returns a parameter's value, without its quotes.
pub fn Property.parameter(self, name: Str) -> Text? {
  found = try @parameters.first_where(parameter => parameter.name == name)
  found.value.replace("\"", "")
}

// Changes a parameter that the property has. The value can't contain quotes.
pub fn Property.replace_parameter(edit self, name: Str, value: Str) {
  claim differs_only_in(name, self, old self) and sets(self, name, value)

  quoted = if needs_quotes(value) { "\"{value}\"" } else { "{value}" }
  for edit parameter in @parameters {
    if parameter.name == name { parameter.value = quoted }
  }
}

pub spec fn differs_only_in(name: [u8], changed: Property, original: Property) -> Bool {
  (changed.name, changed.value, changed.zone) == (original.name, original.value, original.zone)
    and changed.parameters.size == original.parameters.size
    and every at, each in changed.parameters {
      each == original.parameters[at]
        or (each.name == name and original.parameters[at].name == name)
    }
}

// Wherever it has this parameter, that's the value, in quotes or not.
pub spec fn sets(whole: Property, name: [u8], value: [u8]) -> Bool {
  every each in whole.parameters {
    each.name != name or each.value == value or each.value == "\"" + value + "\""
  }
}

pub fn needs_quotes(value: Str) -> Bool { value.bytes.any(c => c is ':' | ';' | ',') }

// Returns the value as a person would read it, with its backslash escapes undone.
pub fn Property.unescaped(self) -> Text {
  var text = "", is_escaped = false
  for c in @value.chars {
    if is_escaped {
      if c is not '\\' | ';' | ',' | 'n' | 'N' { text.push('\\') }
      text.push_char(if c is 'n' | 'N' { '\n' } else { c })
      is_escaped = false
    } else if c == '\\' {
      is_escaped = true
    } else {
      text.push_char(c)
    }
  }

  if is_escaped { text.push('\\') }
  text
}

// Returns a property whose value reads as `text`.
pub fn of_text(name: Name, text: Str) -> Property {
  escaped = text.replace("\\", "\\\\").replace(";", "\\;").replace(",", "\\,")
  Property { name, value: escaped.replace("\r", "").replace("\n", "\\n") }
}
