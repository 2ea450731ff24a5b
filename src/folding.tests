fn unfolded(file: [u8]) -> List<(Int, Text)> {
  unfold(file).map(line => (line.number, line.bytes.utf8_lossy()))
}

test "a line is folded only when it's over 75 bytes" {
  full = "a".repeat(75)
  expect fold(full) == "{full}\r\n"
  expect fold("{full}b") == "{full}\r\n b\r\n"
  expect fold(full + "b".repeat(75)) == "{full}\r\n {"b".repeat(74)}\r\n b\r\n"
}

test "a character that doesn't fit moves to the next line whole" {
  start = "a".repeat(each(72, 73, 74))
  expect fold("{start}🎓") == "{start}\r\n 🎓\r\n"
}

test "a space or a tab at the fold is kept" {
  line = "a".repeat(75) + each(" ", "\t", "  ") + "b"
  expect unfolded(fold(line)) == [(1, line)]
}

table Character | text: Str {
  letter        | "a"
  space         | " "
  tab           | "\t"
  two_bytes     | "é"
  three_bytes   | "試"
  four_bytes    | "🎓"
}

test "a folded line has short lines of whole characters, and reads back" (
  runs: List<(Character, u8)>,
) {
  line = "X:" + runs.map(((character, count)) => character.text.repeat(count)).join("")
  folded = fold(line)
  expect folded.bytes.split('\n').all(part => part.size <= 76 and part.utf8() is not none)
  expect unfolded(folded) == [(1, line)]
}

test "other programs' line endings and folds are read" {
  expect unfolded("\u{feff}A:1\nB:2\r\n\t3\r\r\n\r\nC:4") == [(1, "A:1"), (2, "B:23"), (5, "C:4")]
  expect unfolded(concat(["A:", "é".bytes[..1], "\r\n ", "é".bytes[1..]])) == [(1, "A:é")]
  expect unfolded("") == []
}
