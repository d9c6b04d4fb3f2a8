test writable {
  "\r\r\n\n"    => "\n\n\n"
  "\n\r"        => "\n\n"
  "\r\u{0}\n"   => "\n\n"
  "é\u{7f}語\r" => "é語\n"
}

test "only CR LF makes one line break of two characters" {
  breaks = ["\r", "\n", "\u{b}", "\u{c}", "\u{85}", "\u{2028}", "\u{2029}"]
  pair = "{each(breaks)}{each(breaks)}"
  expect writable(pair) == if pair == "\r\n" { "\n" } else { "\n\n" }
}

test "no other character beyond ASCII is changed" {
  for code in 0x80..=0x10_ffff {
    c = Char.of(u32(code)) else continue
    expect writable("{c}") == if code is 0x85 | 0x2028 | 0x2029 { "\n" } else { "{c}" }
  }
}
