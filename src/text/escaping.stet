// Escapes a value for vCard 3.0 and 4.0, as section 3.4 of RFC 6350 describes.

part proofs/escaping

import ./cleaning { break_so_far, cleaned, has_unicode_break, is_clean, is_printable, writable }

pub fn text_value(text: Str) -> Text {
  claim is_printable(result) and read_parts(result) == [cleaned(text)] by {
    reads_back(cleaned(text), [])
  }

  claim result.bytes == escaped(cleaned(text))

  escape(writable(text))
}

// A value with several parts, such as a name or an address.
pub fn structured_value(parts: [Text]) -> Text {
  claim is_printable(result)
  claim if not parts.is_empty() { read_parts(result) == parts.map(part => cleaned(part)) }

  values = parts.map(part => text_value(part))
  proof parts_read_back(values.map(value => value.bytes), parts.map(part => cleaned(part)))
  values.join(";")
}

fn escape(text: Str) -> Text {
  // Whatever follows the value on its line, a reader gets the whole text back, and then goes on
  // from the value's end.
  claim every rest: List<u8> {
    read_parts(result.bytes + rest) == prefixed(text, read_parts(rest))
  } by {
    reads_back(text, rest)
  }

  claim not result.has('\n')
  claim result.bytes == escaped(text)

  var bytes = List<u8>()
  for at, byte in text.bytes {
    invariant bytes == escaped(text.bytes[..at])

    if byte is '\\' | ',' | ';' | '\n' { bytes.push('\\') }
    bytes.push(if byte == '\n' { 'n' } else { byte })
  }

  bytes.into_text() else panic("escaping changes only ASCII characters")
}

// What a reader makes of a value: it undoes each escape, and starts a part at each bare separator.
pub spec fn read_parts(value: [u8]) -> [[u8]] {
  claim result.size > 0

  first = value.first() else return [[]]
  if first is ',' | ';' | '\n' { return [[]] + read_parts(value[1..]) }
  if first != '\\' or value.size == 1 { return prefixed([first], read_parts(value[1..])) }
  prefixed([if value[1] is 'n' | 'N' { '\n' } else { value[1] }], read_parts(value[2..]))
}

pub spec fn prefixed(start: [u8], parts: [[u8]]) -> [[u8]] {
  require parts.size > 0

  [start + parts[0]] + parts[1..]
}
