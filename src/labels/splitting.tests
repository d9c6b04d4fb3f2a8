import /tests/characters { invisible_characters, separating_punctuation }

test "besides whitespace and a slash, just the listed characters separate words" {
  var found = List<Char>()
  for code in 0..=0x10_ffff {
    c = Char.of(u32(code)) else continue
    if phrases_of("work{c}fax").flat_map(words => words) == ["work", "fax"] {
      if not c.is_space() and c != '/' { found.push(c) }
    } else {
      expect not c.is_space()
    }
  }

  expect found == "{separating_punctuation}{invisible_characters}".char_list().sorted()
}
