// Long lines are folded in a file: a line break and one space continue a line (RFC 5545, 3.1).

// This limit counts bytes, including a continuation's space but not the line break.
const max_line_bytes = 75

// Cuts a line into the pieces that each go on a line of the file. A piece is a Text, so it can't
// begin or end inside a character.
fn pieces(line: Str) -> List<Text> {
  claim result.join("") == line
  claim result.size > 0
  claim every at, piece in result {
    piece.size <= if at == 0 { 75 } else { 74 }
  }

  first = line.first_bytes(max_line_bytes)
  var found: List<Text> = [first], done = first.size
  while done < line.size {
    piece = line[done..].first_bytes(max_line_bytes - 1)
    found.push(piece)
    done += piece.size
  }

  found
}

// It has no line break in it, and can't be taken for the rest of the line before.
pub spec fn is_content_line(line: [u8]) -> Bool {
  line.size > 0 and line[0] is not ' ' | '\t' and not line.has('\r') and not line.has('\n')
}

// What a reader that follows the RFC sees: it removes each CR LF that has a space or a tab after
// it, along with that character.
spec fn without_folds(file: [u8]) -> [u8] {
  if file.size == 0 { return [] }
  if file.size >= 3 and file[0] == '\r' and file[1] == '\n' and file[2] is ' ' | '\t' {
    return without_folds(file[3..])
  }

  [file[0]] + without_folds(file[1..])
}

proof fn piece_reads_back(piece: [u8], rest: [u8]) {
  require not piece.has('\r')
  claim without_folds(piece + rest) == piece + without_folds(rest)

  if piece.size > 0 { piece_reads_back(piece[1..], rest) }
}

proof fn pieces_read_back(parts: [[u8]], rest: [u8]) {
  require not parts.join("").has('\r')
  claim without_folds(parts.join("\r\n ") + rest) == parts.join("") + without_folds(rest)

  if parts.size > 1 {
    last = parts[parts.size - 1]
    piece_reads_back(last, rest)
    pieces_read_back(parts[..parts.size - 1], "\r\n " + last + rest)
  }
}

// Returns the line as it's written in a file, with its final line break.
pub fn fold(line: Str) -> Text {
  claim if not line.has('\r') { without_folds(result) == line + "\r\n" }

  parts = pieces(line)
  proof if not line.has('\r') { pieces_read_back(parts, "\r\n") }
  parts.join("\r\n ") + "\r\n"
}

// `number` is the line of the file on which this one begins.
pub data Line { number: Int, bytes: List<u8> }

const byte_order_mark = "\u{feff}"

// Joins continued lines, and leaves out empty ones. It works on bytes, because some programs fold
// in the middle of a character, and the file is only valid UTF-8 once that's undone.
pub fn unfold(file: [u8]) -> List<Line> {
  var lines = List<Line>(), number = 0
  for ended in (file.strip_prefix(byte_order_mark) else file).split('\n') {
    number += 1
    bytes = ended.trim_end_chars("\r")
    if bytes.is_empty() { continue }

    if bytes[0] is ' ' | '\t' and edit lines.last() is some(continued) {
      continued.bytes.extend(bytes[1..])
    } else {
      lines.push(Line { number, bytes })
    }
  }

  lines
}
