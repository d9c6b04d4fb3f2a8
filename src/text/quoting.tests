const encoded_note = "NOTE;CHARSET=UTF-8;ENCODING=QUOTED-PRINTABLE:"

fn quoted(value: Str, head: Str = "NOTE") -> Text {
  // A head never has a contact's text in it. Callers of quote_lines have to prove this of theirs.
  require not head.is_empty()
    and head.bytes.all(byte => byte is '!'..='~' and byte is not ':' | '=')

  quote_lines([ContentLine { head, value }])
}

test encode {
  '!'      => "!"
  '~'      => "~"
  '\\'     => `\`
  ';'      => ";"
  '='      => "=3D"
  ':'      => "=3A"
  ' '      => "=20"
  '\t'     => "=09"
  '\u{7f}' => "=7F"
  'é'      => "=C3=A9"
  '🦊'     => "=F0=9F=A6=8A"
}

test "a short ASCII value is plain, unless it ends with an equals sign" {
  value = each("", " a: b=c,;\\~ ", "= ")
  expect quoted(value) == "NOTE:{value}\r\n"
  expect quoted("a=") == "{encoded_note}a=3D\r\n"
}

test "a tab or a line break is encoded" {
  expect quoted("a\tb") == "{encoded_note}a=09b\r\n"
  expect quoted("a\nb") == "{encoded_note}a=0D=0Ab\r\n"
}

test "a plain line has at most 75 bytes, counting its head" {
  value = "x".repeat(64)
  expect quoted(value, "item1.NOTE") == "item1.NOTE:{value}\r\n"
  expect quoted(value, "item10.NOTE")
    == "item10.{encoded_note}{"x".repeat(22)}=\r\n{"x".repeat(42)}\r\n"
}

test "even the last line of an encoded value has at most 74 bytes" {
  (first, second) = ("a".repeat(29), "b".repeat(74))
  expect quoted("{first}{second}") == "{encoded_note}{first}=\r\n{second}\r\n"
  expect quoted("{first}{second}c") == "{encoded_note}{first}=\r\n{second}=\r\nc\r\n"
}

test "a character that doesn't fit moves whole to the next line" {
  start = "a".repeat(17)
  expect quoted("{start}🦊") == "{encoded_note}{start}=F0=9F=A6=8A\r\n"
  expect quoted("{start}a🦊") == "{encoded_note}{start}a=\r\n=F0=9F=A6=8A\r\n"
}

test "a head is never broken, even if it leaves no room for a character" {
  head = "X".repeat(each(28..=40))
  expect quoted("é", head) == "{head};CHARSET=UTF-8;ENCODING=QUOTED-PRINTABLE:=\r\n=C3=A9\r\n"
}
