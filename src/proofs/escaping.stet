// Lemmas about reading an escaped value back.

part of escaping

spec fn escaped(text: [u8]) -> [u8] {
  claim not result.has('\n')
  claim if is_clean(text) { is_clean(result) }
  claim break_so_far(result) == break_so_far(text)
  claim if not has_unicode_break(text) { not has_unicode_break(result) }

  last = text.last() else return []
  escaped(text[..text.size - 1]) + escaped_byte(last)
}

spec fn escaped_byte(byte: u8) -> [u8] {
  match byte {
    '\n' => ['\\', 'n']
    '\\' | ',' | ';' => ['\\', byte]
    else => [byte]
  }
}

proof fn reads_back(text: [u8], rest: [u8]) {
  claim read_parts(escaped(text) + rest) == prefixed(text, read_parts(rest))

  if text.last() is some(last) {
    prove read_parts(escaped_byte(last) + rest) == prefixed([last], read_parts(rest))
    reads_back(text[..text.size - 1], escaped_byte(last) + rest)
  }
}

proof fn parts_read_back(values: [[u8]], parts: [[u8]]) {
  require values.size == parts.size
  require every at, part in parts { is_printable(values[at]) and values[at] == escaped(part) }
  claim is_printable(values.join(";"))
  claim if parts.size > 0 { read_parts(values.join(";")) == parts }

  if parts.size > 0 { parts_read_back_before(values, parts, []) }
}

proof fn parts_read_back_before(values: [[u8]], parts: [[u8]], rest: [u8]) {
  require values.size == parts.size and parts.size > 0
  require every at, part in parts { is_printable(values[at]) and values[at] == escaped(part) }

  spec last = parts.size - 1

  decreases parts.size

  claim is_printable(values.join(";"))
  claim read_parts(values.join(";") + rest)
    == parts[..last] + prefixed(parts[last], read_parts(rest))

  reads_back(parts[last], rest)
  if last > 0 {
    tail = [';'] + values[last] + rest
    prove values.join(";") + rest == values[..last].join(";") + tail
    parts_read_back_before(values[..last], parts[..last], tail)
  }
}

pub proof fn replaces_each(text: [u8], target: u8, spelling: [u8]) {
  decreases text.size
  claim text.replace([target], spelling)
    == text.flat_map(byte => if byte == target { spelling } else { [byte] })

  if text.find_bytes([target]) is some(at) {
    replaces_none(text[..at], target, spelling)
    replaces_each(text[at + 1..], target, spelling)
  }
}

proof fn replaces_none(text: [u8], target: u8, spelling: [u8]) {
  require not text.has(target)
  claim text.flat_map(byte => if byte == target { spelling } else { [byte] }) == text
}

proof fn encodes_by_replacing(url: [u8]) {
  claim url.replace(`\`, "%5C").replace("\n", "%0A") == percent_encoded(url)

  replaces_each(url, '\\', "%5C")
  replaces_each(url.replace(`\`, "%5C"), '\n', "%0A")
  if url.size > 0 {
    front = url[..url.size - 1]
    encodes_by_replacing(front)
    replaces_each(front, '\\', "%5C")
    replaces_each(front.replace(`\`, "%5C"), '\n', "%0A")
  }
}

spec fn escaped_2_1(text: [u8]) -> [u8] {
  last = text.last() else return []
  escaped_2_1(text[..text.size - 1]) + if last is '\\' | ';' { ['\\', last] } else { [last] }
}

proof fn escapes_by_replacing(text: [u8]) {
  decreases text.size
  claim text.replace(`\`, `\\`).replace(";", `\;`) == escaped_2_1(text)

  replaces_each(text, '\\', `\\`)
  replaces_each(text.replace(`\`, `\\`), ';', `\;`)
  if text.size > 0 {
    front = text[..text.size - 1]
    escapes_by_replacing(front)
    replaces_each(front, '\\', `\\`)
    replaces_each(front.replace(`\`, `\\`), ';', `\;`)
  }
}

proof fn reads_back_2_1(text: [u8], rest: [u8]) {
  decreases text.size
  claim read_parts_2_1(escaped_2_1(text) + rest) == prefixed(text, read_parts_2_1(rest))

  if text.last() is some(last) {
    spelling: [u8] = if last is '\\' | ';' { ['\\', last] } else { [last] }
    prove read_parts_2_1(spelling + rest) == prefixed([last], read_parts_2_1(rest))
    reads_back_2_1(text[..text.size - 1], spelling + rest)
  }
}

proof fn parts_read_back_2_1(values: [[u8]], parts: [[u8]], rest: [u8]) {
  require values.size == parts.size and parts.size > 0
  require every at, part in parts { values[at] == escaped_2_1(part) }

  spec last = parts.size - 1

  decreases parts.size

  claim read_parts_2_1(values.join(";") + rest)
    == parts[..last] + prefixed(parts[last], read_parts_2_1(rest))

  reads_back_2_1(parts[last], rest)
  if last > 0 {
    tail = [';'] + values[last] + rest
    parts_read_back_2_1(values[..last], parts[..last], tail)
  }
}

pub proof fn cleaned_keeps_start(start: [u8], whole: [u8]) {
  require break_so_far(start) == 0
  decreases whole.size
  claim if start.is_prefix_of(whole) { cleaned(start).is_prefix_of(cleaned(whole)) }

  if whole.size > start.size { cleaned_keeps_start(start, whole[..whole.size - 1]) }
}

// Whether a line break has bytes on both sides of an offset.
spec fn is_inside_break(text: [u8], at: Int) -> Bool {
  0 < at < text.size
    and ((text[at - 1] == '\r' and text[at] == '\n')
      or unicode_break_size(text, at) > 0
      or (at + 1 < text.size and unicode_break_size(text, at + 1) == 3))
}

// The bytes at the end of a text that could start U+0085, U+2028 or U+2029, as one number.
pub spec fn break_so_far(text: [u8]) -> Int {
  match text {
    [.., 0xc2] => 0xc2
    [.., 0xe2] => 0xe2
    [.., 0xe2, 0x80] => 0xe280
    else => 0
  }
}

proof fn encoding_adds_no_break(url: [u8]) {
  require not has_unicode_break(url)
  decreases url.size
  claim not has_unicode_break(percent_encoded(url))
  claim break_so_far(percent_encoded(url)) == break_so_far(url)

  if url.size > 0 { encoding_adds_no_break(url[..url.size - 1]) }
}
