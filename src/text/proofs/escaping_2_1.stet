// Lemmas about reading the escaped parts of a 2.1 value back.

part of escaping_2_1

spec fn escaped_2_1(text: [u8]) -> [u8] {
  last = text.last() else return []
  escaped_2_1(text[..text.size - 1]) + if last is '\\' | ';' { ['\\', last] } else { [last] }
}

proof fn escapes_by_replacing(text: [u8]) {
  decreases text.size
  claim text.replace(`\`, `\\`).replace(";", `\;`) == escaped_2_1(text)

  replaces_each(text, '\\', `\\`)
  replaces_each(text.replace(`\`, `\\`), ';', `\;`)
  if text.size > 0 {
    front = text[..text.size - 1]
    escapes_by_replacing(front)
    replaces_each(front, '\\', `\\`)
    replaces_each(front.replace(`\`, `\\`), ';', `\;`)
  }
}

proof fn reads_back_2_1(text: [u8], rest: [u8]) {
  decreases text.size
  claim read_parts_2_1(escaped_2_1(text) + rest) == prefixed(text, read_parts_2_1(rest))

  if text.last() is some(last) {
    spelling: [u8] = if last is '\\' | ';' { ['\\', last] } else { [last] }
    prove read_parts_2_1(spelling + rest) == prefixed([last], read_parts_2_1(rest))
    reads_back_2_1(text[..text.size - 1], spelling + rest)
  }
}

proof fn parts_read_back_2_1(values: [[u8]], parts: [[u8]], rest: [u8]) {
  require values.size == parts.size and parts.size > 0
  require every at, part in parts { values[at] == escaped_2_1(part) }

  spec last = parts.size - 1

  decreases parts.size

  claim read_parts_2_1(values.join(";") + rest)
    == parts[..last] + prefixed(parts[last], read_parts_2_1(rest))

  reads_back_2_1(parts[last], rest)
  if last > 0 {
    tail = [';'] + values[last] + rest
    parts_read_back_2_1(values[..last], parts[..last], tail)
  }
}
