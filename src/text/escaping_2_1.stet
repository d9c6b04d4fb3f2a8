// Escapes the parts of a value for vCard 2.1, which escapes only what could end a part.

part proofs/escaping_2_1

import ./cleaning { cleaned, writable }
import ./escaping { prefixed }
import ./replacing { replaces_each }

// A value with several parts, such as a name or an address. Line breaks are left as LFs.
pub fn structured_value_2_1(parts: [Text]) -> Text {
  claim if not parts.is_empty() { read_parts_2_1(result) == parts.map(part => cleaned(part)) }

  values = parts.map(part => escape_2_1(writable(part)))
  prove if not parts.is_empty() {
    read_parts_2_1(values.join(";")) == parts.map(part => cleaned(part))
  } by {
    parts_read_back_2_1(values.map(value => value.bytes), parts.map(part => cleaned(part)), [])
  }

  values.join(";")
}

fn escape_2_1(text: Str) -> Text {
  claim result.bytes == escaped_2_1(text) by { escapes_by_replacing(text) }

  text.replace(`\`, `\\`).replace(";", `\;`)
}

// What a reader of 2.1 makes of a value. It knows only `\;` and `\\`.
pub spec fn read_parts_2_1(value: [u8]) -> [[u8]] {
  claim result.size > 0

  first = value.first() else return [[]]
  if first == ';' { return [[]] + read_parts_2_1(value[1..]) }
  if first == '\\' and value.size > 1 and value[1] is ';' | '\\' {
    prefixed([value[1]], read_parts_2_1(value[2..]))
  } else {
    prefixed([first], read_parts_2_1(value[1..]))
  }
}
