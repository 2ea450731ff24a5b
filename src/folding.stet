// Long lines are folded in a file: a line break and one space continue a line (RFC 5545, 3.1).

// This limit counts bytes, including a continuation's space but not the line break.
const max_line_bytes = 75

// Cuts a line into the pieces that each go on a line of the file. A piece is a Text, so it can't
// begin or end inside a character.
fn pieces(line: Str) -> List<Text> {
  claim result.join("") == line
  claim result.size > 0 and (line.size == 0 or result[0].size > 0)
  claim every at, piece in result {
    piece.size <= if at == 0 { 75 } else { 74 }
  }

  first = line.first_bytes(max_line_bytes)
  var found: List<Text> = [first], done = first.size
  while done < line.size {
    piece = line[done..].first_bytes(max_line_bytes - 1)
    found.push(piece)
    done += piece.size
  }

  found
}

// It has no line break in it, and can't be taken for the rest of the line before.
pub spec fn is_content_line(line: [u8]) -> Bool {
  line.size > 0 and line[0] is not ' ' | '\t' and not line.has('\r') and not line.has('\n')
}

// What a reader that follows the RFC sees: it removes each CR LF that has a space or a tab after
// it, along with that character.
spec fn without_folds(file: [u8]) -> [u8] {
  if file.size == 0 { return [] }
  if file.size >= 3 and file[0] == '\r' and file[1] == '\n' and file[2] is ' ' | '\t' {
    return without_folds(file[3..])
  }

  [file[0]] + without_folds(file[1..])
}

proof fn piece_reads_back(piece: [u8], rest: [u8]) {
  require not piece.has('\r')
  claim without_folds(piece + rest) == piece + without_folds(rest)

  if piece.size > 0 { piece_reads_back(piece[1..], rest) }
}

proof fn pieces_read_back(parts: [[u8]], rest: [u8]) {
  require not parts.join("").has('\r')
  claim without_folds(parts.join("\r\n ") + rest) == parts.join("") + without_folds(rest)

  if parts.size > 1 {
    last = parts[parts.size - 1]
    piece_reads_back(last, rest)
    pieces_read_back(parts[..parts.size - 1], "\r\n " + last + rest)
  }
}

// Returns the line as it's written in a file, with its final line break.
pub fn fold(line: Str) -> Text {
  claim if not line.has('\r') { without_folds(result) == line + "\r\n" }
  claim if is_content_line(line) { is_folded(result, [line]) }

  parts = pieces(line)
  proof if not line.has('\r') { pieces_read_back(parts, "\r\n") }
  proof if is_content_line(line) {
    pieces_are_short(parts)
    join_starts_with_first(parts, "\r\n ")
    join_starts_with_first(parts, "")
  }

  parts.join("\r\n ") + "\r\n"
}

proof fn join_starts_with_first(parts: [[u8]], separator: [u8]) {
  require parts.size > 0
  claim parts[0].is_prefix_of(parts.join(separator))

  if parts.size > 1 { join_starts_with_first(parts[..parts.size - 1], separator) }
}

// No line of the file is over 75 bytes, and a reader that follows the RFC gets just these lines.
pub spec fn is_folded(file: [u8], lines: [[u8]]) -> Bool {
  opaque
  has_short_lines(file)
    and (file.size == 0 or file[0] is not ' ' | '\t' | '\r' | '\n')
    and without_folds(file) == lines.flat_map(line => line + "\r\n")
    and every line in lines { is_content_line(line) }
}

spec fn has_short_lines(file: [u8]) -> Bool {
  (file.size == 0 or file[file.size - 1] == '\n')
    and every part in file.parts('\n') { is_short(part) }
}

spec fn is_short(part: [u8]) -> Bool { part.size <= 75 or (part.size == 76 and part[75] == '\r') }

pub proof fn folded_files_join(a: [u8], a_lines: [[u8]], b: [u8], b_lines: [[u8]]) {
  require is_folded(a, a_lines), is_folded(b, b_lines)
  claim is_folded(a + b, a_lines + b_lines)

  unfolding_joins(a, b)
  short_lines_join(a, b)
}

proof fn unfolding_joins(a: [u8], b: [u8]) {
  require b.size == 0 or b[0] is not ' ' | '\t' | '\n'
  claim without_folds(a + b) == without_folds(a) + without_folds(b)

  if a.size >= 3 { unfolding_joins(a[3..], b) }
  if a.size > 0 { unfolding_joins(a[1..], b) }
}

proof fn short_lines_join(a: [u8], b: [u8]) {
  require has_short_lines(a), has_short_lines(b)
  claim has_short_lines(a + b)

  if a.size > 0 {
    parts_join(a[..a.size - 1], '\n', [])
    parts_join(a[..a.size - 1], '\n', b)
    prove a == a[..a.size - 1] + ['\n']
  }
}

proof fn piece_is_short(piece: [u8]) {
  require piece.size <= 75, not piece.has('\n')
  claim has_short_lines(piece + "\r\n")

  parts_join(piece + "\r", '\n', [])
}

proof fn pieces_are_short(parts: [[u8]]) {
  require parts.size > 0, not parts.join("").has('\n')
  require every at, piece in parts {
    piece.size <= if at == 0 { 75 } else { 74 }
  }

  claim has_short_lines(parts.join("\r\n ") + "\r\n")

  last = parts[parts.size - 1]
  if parts.size == 1 {
    piece_is_short(last)
  } else {
    earlier = parts[..parts.size - 1]
    pieces_are_short(earlier)
    piece_is_short(" " + last)
    short_lines_join(earlier.join("\r\n ") + "\r\n", " " + last + "\r\n")
  }
}

// `number` is the line of the file on which this one begins.
pub data Line { number: Int, bytes: List<u8> }

const byte_order_mark = "\u{feff}"

// Joins continued lines, and leaves out empty ones. It works on bytes, because some programs fold
// in the middle of a character, and the file is only valid UTF-8 once that's undone.
pub fn unfold(file: [u8]) -> List<Line> {
  var lines = List<Line>(), number = 0
  for ended in file.split('\n') {
    number += 1

    // Files that were joined can each have begun with a mark.
    bytes = (ended.strip_prefix(byte_order_mark) else ended).trim_end_chars("\r")
    if bytes.is_empty() { continue }

    if bytes[0] is ' ' | '\t' and edit lines.last() is some(continued) {
      continued.bytes.extend(bytes[1..])
    } else {
      lines.push(Line { number, bytes })
    }
  }

  lines
}
