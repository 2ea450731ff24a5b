// The file in which the office says how conflicts are to be settled.

import ./component { Invalid, Place }

pub table Action | verb: Str {
  choose         | "chose"
  withdraw       | "withdrew"
  accept         | "accepted"
}

// It stands for the source's first copy that has the other three. `occurrence` is the value of its
// RECURRENCE-ID, or "-".
pub data CopyName { source: Text, revision: Int, occurrence: Text, uid: Text }

pub type Request =
  | settle(action: Action, name: CopyName, check: Text)
  | accept_zone(source: Text, zone: Text)

pub fn Request.line(self) -> Text {
  match self {
    :settle(action, name, check) => {
      "{action.name} | {name.source} | {name.revision} | {name.occurrence} | {check} | {name.uid}"
    }
    :accept_zone(source, zone) => "accept-zone | {source} | {zone}"
  }
}

pub data Decision { place: Place, request: Request }

pub fn parse(file: Str, contents: [u8]) -> List<Decision> {
  var found = List<Decision>(), line = 0
  unmarked = contents.strip_prefix("\u{feff}") else contents
  for bytes in unmarked.split('\n') {
    line += 1
    text = bytes.utf8()?.trim() else fail Invalid { line, reason: "the text isn't UTF-8" }
    if text.is_empty() or text.starts_with("#") { continue }

    request = parse_line(text) catch e { fail Invalid { line, reason: "expected {e.expected}" } }
    found.push(Decision { place: Place { file, line }, request })
  }

  found
}

pub type Malformed { expected: Text }

pub fn parse_line(line: Str) -> Request {
  word = line.cut('|').0.trim()
  if word == "accept-zone" {
    [_, source, zone] = fields(line, 3)
      else fail Malformed { expected: "accept-zone | SOURCE | NAME" }
    return :accept_zone(source, zone)
  }

  action = Action.from_name(word)
    else fail Malformed { expected: "choose, withdraw, accept or accept-zone" }
  [_, source, number, occurrence, check, uid] = fields(line, 6)
    else fail Malformed { expected: "{word} | SOURCE | REVISION | OCCURRENCE | CHECK | UID" }
  if number.to_int() is some(revision) and revision >= 0 {
    return :settle(action, CopyName { source, revision, occurrence, uid }, check)
  }

  fail Malformed { expected: "a revision number, but found {number}" }
}

// The last field is the rest of the line. Fewer are returned if some are missing or empty.
fn fields(line: Str, count: Int) -> List<Str> {
  var found = List<Str>(), rest = line
  while found.size < count - 1 and rest.cut('|') is (field, some(after)) {
    found.push(field.trim())
    rest = after
  }

  found.push(rest.trim())
  found.filter(field => not field.is_empty())
}
