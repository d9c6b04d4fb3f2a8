import /tests/characters { invisible_characters }

test "besides whitespace and control characters, just the listed ones are blank" {
  var found = ""
  for code in 0x80..=0x10_ffff {
    c = Char.of(u32(code)) else continue
    if is_blank("{c}") and not c.is_space() { found.push_char(c) }
  }

  expect found == invisible_characters
}
