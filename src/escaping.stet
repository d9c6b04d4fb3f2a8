// Turns any text into a value that is safe on a line of a card (section 3.4 of RFC 6350).

pub fn text_value(text: Str) -> Text { escape(writable(text)) }

// A value with several parts, such as a name or an address.
pub fn structured_value(parts: [Text]) -> Text { parts.map(part => text_value(part)).join(";") }

// A URL is written without escapes, though some readers undo them anyway. So a backslash is
// percent-encoded, like a line break, and both kinds of reader get the same link.
pub fn url_value(url: Str) -> Text { writable(url).replace(`\`, "%5C").replace("\n", "%0A") }

// Returns as much of a text as a card can hold. The format has just one kind of line break, and no
// way to write any other control character but a tab.
pub fn writable(text: Str) -> Text {
  var kept = ""
  for c in text.replace("\r\n", "\n").replace("\r", "\n").chars {
    if not is_unwritable(c) { kept.push_char(c) }
  }

  kept
}

pub fn has_unwritable(text: Str) -> Bool { text.bytes.any(byte => is_unwritable(Char(byte))) }

fn is_unwritable(c: Char) -> Bool {
  c is '\u{0}'..='\u{1f}' | '\u{7f}' and c is not '\t' | '\n' | '\r'
}

fn escape(text: Str) -> Text {
  // Whatever follows the value on its line, a reader gets the whole text back, and then goes on
  // from the value's end.
  claim every rest: List<u8> {
    read_value(result.bytes + rest) == text.bytes + read_value(rest)
  } by {
    reads_back(text, rest)
  }

  claim not result.has('\n')

  var bytes = List<u8>()
  for at, byte in text.bytes {
    invariant bytes == escaped(text.bytes[..at])

    if byte is '\\' | ',' | ';' | '\n' { bytes.push('\\') }
    bytes.push(if byte == '\n' { 'n' } else { byte })
  }

  bytes.into_text() else panic("escaping changes only ASCII characters")
}

// What a reader makes of a value: it undoes each escape, and stops at the first bare separator.
spec fn read_value(line: [u8]) -> [u8] {
  first = line.first() else return []
  if first is ',' | ';' | '\n' { return [] }
  if first != '\\' or line.size == 1 { return [first] + read_value(line[1..]) }
  [if line[1] is 'n' | 'N' { '\n' } else { line[1] }] + read_value(line[2..])
}

spec fn escaped(text: [u8]) -> [u8] {
  claim not result.has('\n')

  last = text.last() else return []
  escaped(text[..text.size - 1]) + escaped_byte(last)
}

spec fn escaped_byte(byte: u8) -> [u8] {
  match byte {
    '\n' => ['\\', 'n']
    '\\' | ',' | ';' => ['\\', byte]
    else => [byte]
  }
}

proof fn reads_back(text: [u8], rest: [u8]) {
  claim read_value(escaped(text) + rest) == text + read_value(rest)

  if text.last() is some(last) { reads_back(text[..text.size - 1], escaped_byte(last) + rest) }
}
