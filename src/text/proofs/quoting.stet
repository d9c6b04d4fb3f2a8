// Lemmas about decoding the lines of a 2.1 card.

part of quoting

spec fn encoded(text: [u8]) -> [u8] {
  claim every byte in result { byte is '!'..='~' and byte != ':' }
  claim text.size <= result.size <= 3 * text.size
  claim every at in max(0, result.size - 2)..result.size { result[at] != '=' }

  last = text.last() else return []
  encoded(text[..text.size - 1]) + encoded_byte(last)
}

spec fn encoded_byte(byte: u8) -> [u8] {
  if byte is '!'..='~' and byte is not '=' | ':' {
    [byte]
  } else {
    ['=', hex_digit(byte / 16), hex_digit(byte % 16)]
  }
}

spec fn hex_digit(number: u8) -> u8 {
  require number < 16
  claim digit_of(result) == number and result is '0'..='9' | 'A'..='F'

  if number < 10 { '0' + number } else { 'A' + (number - 10) }
}

proof fn encodes_apart(front: [u8], back: [u8]) {
  decreases back.size
  claim encoded(front + back) == encoded(front) + encoded(back)

  if back.size > 0 { encodes_apart(front, back[..back.size - 1]) }
}

proof fn decodes_back(text: [u8], rest: [u8]) {
  decreases text.size
  claim decoded(encoded(text) + rest) == text + decoded(rest)

  if text.last() is some(last) {
    decodes_back(text[..text.size - 1], encoded_byte(last) + rest)
  }
}

proof fn line_breaks_read_back(text: [u8]) {
  decreases text.size
  claim with_lfs(text.replace("\n", "\r\n")) == text

  if text.size > 0 {
    replaces_each(text[..text.size - 1], '\n', "\r\n")
    line_breaks_read_back(text[..text.size - 1])
  }
}

spec fn bytes_of(lines: [Line]) -> [[u8]] { lines.map(line => line.bytes) }

// Whether the last of some lines is finished.
spec fn is_closed(lines: [[u8]]) -> Bool { lines.size == 0 or not is_broken(lines[lines.size - 1]) }

// Whether some lines are a good layout of these fields, which the next field can follow.
spec fn lays_out(lines: [[u8]], fields: [[u8]]) -> Bool {
  rejoined(lines).map(line => decoded_line(line)) == fields
    and is_closed(lines)
    and is_closed(rejoined(lines))
    and continues_safely(lines)
    and every line in lines { is_good_line(line) }
}

proof fn rejoins_apart(front: [[u8]], back: [[u8]]) {
  require is_closed(rejoined(front))
  decreases back.size
  claim rejoined(front + back) == rejoined(front) + rejoined(back)

  if back.size > 0 { rejoins_apart(front, back[..back.size - 1]) }
}

proof fn lays_out_both(front: [[u8]], fields: [[u8]], back: [[u8]], more: [[u8]]) {
  require lays_out(front, fields) and lays_out(back, more)
  claim lays_out(front + back, fields + more)

  rejoins_apart(front, back)
}

proof fn lays_out_plainly(head: [u8], value: [u8]) {
  spec line = head + [':'] + value

  require is_head(head) and line.size <= 75 and not is_broken(value)
  require every byte in value { byte is ' '..='~' }

  claim lays_out([line], [line])

  cut_join(head, ':', value)
  prove decoded_line(line) == line
}

spec fn encoded_start(head: [u8]) -> [u8] { head + encoding_parameters.bytes + [':'] }

// Whether a text ends with its only colon.
spec fn is_start(text: [u8]) -> Bool {
  text.size > 0
    and text[text.size - 1] == ':'
    and not text[..text.size - 1].has(':')
    and every byte in text { byte is '!'..='~' }
}

// Whether the broken lines and the current one have a start and then the encoding of what's done.
// The characters of `piece` are those on the current line.
spec fn is_under_way(lines: [[u8]], current: [u8], start: [u8], done: [u8], piece: [u8]) -> Bool {
  opaque

  is_start(start)
    and rejoined(lines + [current]) == [start + encoded(done)]
    and current == (if lines.size == 0 { start } else { [] }) + encoded(piece)
    and is_utf8(piece)
    and (current.size < 75 or piece.size == 0)
    and continues_safely(lines)
    and every line in lines { is_good_line(line) }
}

proof fn starts_well(head: [u8]) {
  require is_head(head)
  claim is_under_way([], encoded_start(head), encoded_start(head), [], [])
}

proof fn grows_well(
  lines: [[u8]],
  current: [u8],
  start: [u8],
  done: [u8],
  piece: [u8],
  more: [u8],
) {
  require is_under_way(lines, current, start, done, piece)
  require is_utf8(more) and current.size + encoded(more).size < 75
  claim is_under_way(lines, current + encoded(more), start, done + more, piece + more)

  encodes_apart(done, more)
}

proof fn current_is_good(lines: [[u8]], current: [u8], start: [u8], done: [u8], piece: [u8]) {
  require is_under_way(lines, current, start, done, piece)
  claim is_good_line(current) and is_good_line(current + ['='])
  claim not is_broken(current) and (lines.size == 0 or not current.has(':'))

  decodes_back(piece, [])
}

proof fn breaks_well(lines: [[u8]], current: [u8], start: [u8], done: [u8], piece: [u8]) {
  require is_under_way(lines, current, start, done, piece)
  claim is_under_way(lines + [current + ['=']], [], start, done, [])

  current_is_good(lines, current, start, done, piece)
}

proof fn ends_well(lines: [[u8]], current: [u8], head: [u8], value: [u8], piece: [u8]) {
  spec text = value.replace("\n", "\r\n")

  require is_head(head) and is_under_way(lines, current, encoded_start(head), text, piece)

  claim lays_out(lines + [current], [head + [':'] + value])

  current_is_good(lines, current, encoded_start(head), text, piece)
  decodes_back(text, [])
  line_breaks_read_back(value)
  prove decoded_line(encoded_start(head) + encoded(text)) == head + [':'] + value
}
