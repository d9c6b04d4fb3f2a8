test text_value {
  ""                     => ""
  "Zoë: \"語\"\t🦊"      => "Zoë: \"語\"\t🦊"
  `a,b;c\d`              => `a\,b\;c\\d`
  `C:\new`               => `C:\\new`
  "a\nb\r\nc\rd"         => `a\nb\nc\nd`
  "a\u{0}b\u{1f}c\u{7f}" => "abc"
  "Ada\r\nEND:VCARD"     => `Ada\nEND:VCARD`
}

test "a part can't spill into the next one" {
  expect structured_value(["a;b", `c\`, "", "d"]) == `a\;b;c\\;;d`
}

test "a value has no control characters but tabs" (text: Text) {
  expect text_value(text).bytes.all(byte => byte == '\t' or (byte >= ' ' and byte != 0x7f))
}
