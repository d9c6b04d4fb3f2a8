// Lemmas about reading an escaped value back.

part of escaping

spec fn escaped(text: [u8]) -> [u8] {
  claim not result.has('\n')
  claim if is_clean(text) { is_clean(result) }
  claim break_so_far(result) == break_so_far(text)
  claim if not has_unicode_break(text) { not has_unicode_break(result) }

  last = text.last() else return []
  escaped(text[..text.size - 1]) + escaped_byte(last)
}

spec fn escaped_byte(byte: u8) -> [u8] {
  match byte {
    '\n' => ['\\', 'n']
    '\\' | ',' | ';' => ['\\', byte]
    else => [byte]
  }
}

proof fn reads_back(text: [u8], rest: [u8]) {
  claim read_parts(escaped(text) + rest) == prefixed(text, read_parts(rest))

  if text.last() is some(last) {
    prove read_parts(escaped_byte(last) + rest) == prefixed([last], read_parts(rest))
    reads_back(text[..text.size - 1], escaped_byte(last) + rest)
  }
}

proof fn parts_read_back(values: [[u8]], parts: [[u8]]) {
  require values.size == parts.size
  require every at, part in parts { is_printable(values[at]) and values[at] == escaped(part) }
  claim is_printable(values.join(";"))
  claim if parts.size > 0 { read_parts(values.join(";")) == parts }

  if parts.size > 0 { parts_read_back_before(values, parts, []) }
}

proof fn parts_read_back_before(values: [[u8]], parts: [[u8]], rest: [u8]) {
  require values.size == parts.size and parts.size > 0
  require every at, part in parts { is_printable(values[at]) and values[at] == escaped(part) }

  spec last = parts.size - 1

  decreases parts.size

  claim is_printable(values.join(";"))
  claim read_parts(values.join(";") + rest)
    == parts[..last] + prefixed(parts[last], read_parts(rest))

  reads_back(parts[last], rest)
  if last > 0 {
    tail = [';'] + values[last] + rest
    prove values.join(";") + rest == values[..last].join(";") + tail
    parts_read_back_before(values[..last], parts[..last], tail)
  }
}
