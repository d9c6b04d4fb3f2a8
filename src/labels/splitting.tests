test "besides whitespace and a slash, just the listed characters separate words" {
  var found = List<Text>()
  for code in 0..=0x10_ffff {
    c = Char.of(u32(code)) else continue
    if phrases_of("work{c}fax").flat_map(words => words) == ["work", "fax"] {
      if not c.is_space() and c != '/' {
        found.push(if code < 0x80 { "{c}" } else { code.hex(4) })
      }
    } else {
      expect not c.is_space()
    }
  }

  expect found.join(" ")
    == "# ( ) , - . : _ 200b 200c 200d 200e 200f 2013 2014 "
      + "202a 202b 202c 202d 202e 2060 2066 2067 2068 2069 feff"
}
