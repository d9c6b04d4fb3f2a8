test text_value {
  ""                     => ""
  "Zoë: \"語\"\t🦊"      => "Zoë: \"語\"\t🦊"
  `a,b;c\d`              => `a\,b\;c\\d`
  `C:\new`               => `C:\\new`
  "a\nb\r\nc\rd"         => `a\nb\nc\nd`
  "a\u{0}b\u{1f}c\u{7f}" => "abc"
  "Ada\r\nEND:VCARD"     => `Ada\nEND:VCARD`
}

test "a part can't spill into the next one" {
  expect structured_value(["a;b", `c\`, "", "d"]) == `a\;b;c\\;;d`
}

test "in 2.1, a part has only its semicolons and backslashes escaped" {
  expect structured_value_2_1(["a;b,", `c\`, "", "d\r\u{0}e"]) == "a\\;b,;c\\\\;;d\ne"
}

test "a value has no control characters but tabs" (text: Text) {
  expect text_value(text).bytes.all(byte => byte == '\t' or (byte >= ' ' and byte != 0x7f))
}

test url_value {
  "https://example.org/a,b;c?d=%20"  => "https://example.org/a,b;c?d=%20"
  "https://example.org/\\n\r\nTEL:1" => "https://example.org/%5Cn%0ATEL:1"
}

test writable {
  "\r\r\n\n"    => "\n\n\n"
  "\n\r"        => "\n\n"
  "\r\u{0}\n"   => "\n\n"
  "é\u{7f}語\r" => "é語\n"
}

test "only CR LF makes one line break of two characters" {
  breaks = ["\r", "\n", "\u{b}", "\u{c}", "\u{85}", "\u{2028}", "\u{2029}"]
  pair = "{each(breaks)}{each(breaks)}"
  expect writable(pair) == if pair == "\r\n" { "\n" } else { "\n\n" }
}

test "no other character beyond ASCII is changed" {
  for code in 0x80..=0x10_ffff {
    c = Char.of(u32(code)) else continue
    expect writable("{c}") == if code is 0x85 | 0x2028 | 0x2029 { "\n" } else { "{c}" }
  }
}
