test "a line is folded only when it has more than 75 bytes" {
  full = "a".repeat(75)
  expect fold(full) == "{full}\r\n"
  expect fold("{full}b") == "{full}\r\n b\r\n"
}

test "the space that continues a line counts toward its 75 bytes" {
  (first, second) = ("a".repeat(75), "b".repeat(74))
  expect fold("{first}{second}c") == "{first}\r\n {second}\r\n c\r\n"
}

test "a character that doesn't fit moves whole to the next line" {
  start = "a".repeat(72)
  expect fold("{start}🦊") == "{start}\r\n 🦊\r\n"
}

test "a space at a fold is kept" {
  full = "a".repeat(75)
  expect fold("{full} b") == "{full}\r\n  b\r\n"
}

test "characters of every size read back from every offset, in lines of at most 75 bytes" {
  line = "a".repeat(each(1..=8)) + each("z", "é", "語", "🦊", " ", "\t", "e\u{301}").repeat(200)
  folded = fold_lines([line, "END"])
  expect folded.split_text("\r\n").all(part => part.size <= 75)
  expect folded.replace("\r\n ", "") == "{line}\r\nEND\r\n"
}
