// Lays lines out for vCard 2.1, which has no folds. A value that can't be written plainly is
// encoded as quoted-printable (section 6.7 of RFC 2045), whose soft breaks keep its lines short.

part proofs/quoting

import ./folding { has_no_folds, unfolded, unfolds_apart }
import ./lines { ContentLine, Line, max_line_size, split_lines, splits_back }
import ./replacing { replaces_each }

const encoding_parameters = ";CHARSET=UTF-8;ENCODING=QUOTED-PRINTABLE"
const hex_digits = "0123456789ABCDEF"

// Encodes each value that needs it, and ends each line with CR LF. A value's line breaks are LFs.
pub fn quote_lines(lines: [ContentLine]) -> Text {
  proved require every line in lines { is_head(line.head) }

  // Decoding gives back exactly these lines.
  claim unquoted_lines(result) == lines.map(line => line.whole())
  claim is_well_quoted(result) and continues_safely(split_lines(result))

  var laid_out = List<Line>()
  for at, line in lines {
    invariant lays_out(bytes_of(laid_out), lines[..at].map(done => done.whole()))

    added = if is_plain(line) { plain_lines(line) } else { encoded_lines(line) }
    proof lays_out_both(
      bytes_of(laid_out),
      lines[..at].map(done => done.whole()),
      bytes_of(added),
      [line.whole()],
    )
    laid_out.append(added)
  }

  end_lines(laid_out)
}

// Ends each line with CR LF, and folds none.
fn end_lines(lines: [Line]) -> Text {
  claim result.bytes == lines.flat_map(line => line.bytes + ['\r', '\n'])
  claim split_lines(result) == lines.map(line => line.bytes) by { splits_back(lines) }
  claim unfolded(result) == result

  var text = ""
  for line in lines {
    invariant unfolded(text) == text

    proof has_no_folds(line)
    proof unfolds_apart(line, ['\r', '\n'])
    proof unfolds_apart(text, line.bytes + ['\r', '\n'])
    text.add("{line}\r\n")
  }

  text
}

// A reader may take an `=` at the end of any line for a soft break.
fn is_plain(line: ContentLine) -> Bool {
  line.head.size + ":".size + line.value.size <= max_line_size
    and line.value.bytes.all(byte => byte is ' '..='~')
    and not line.value.ends_with("=")
}

fn plain_lines(line: ContentLine) -> List<Line> {
  proved require is_head(line.head) and is_plain(line)
  claim lays_out(bytes_of(result), [line.whole()])

  proof lays_out_plainly(line.head, line.value)
  ["{line.head}:{line.value}"]
}

fn encoded_lines(line: ContentLine) -> List<Line> {
  proved require is_head(line.head)
  claim lays_out(bytes_of(result), [line.whole()])

  text = line.value.replace("\n", "\r\n")
  var lines = List<Line>(), current = "{line.head}{encoding_parameters}:"
  spec start = current.bytes
  spec var done: [u8] = []
  spec var piece: [u8] = []
  proof starts_well(line.head)
  for c in text.chars {
    // The characters so far are on these lines, and those of `piece` are on the current one.
    invariant done + _rest.bytes == text.bytes
    invariant is_under_way(bytes_of(lines), current, start, done, piece)

    spelling = encode(c)

    // Each line leaves room for the `=` of a soft break.
    if current.size + spelling.size >= max_line_size {
      proof breaks_well(bytes_of(lines), current, start, done, piece)
      lines.push("{current}=")
      current.clear()
      spec piece = []
    }

    proof grows_well(bytes_of(lines), current, start, done, piece, "{c}")
    current.add(spelling)
    spec done = done + "{c}".bytes
    spec piece = piece + "{c}".bytes
  }

  proof ends_well(bytes_of(lines), current, line.head, line.value, piece)
  lines.push(current)
  lines
}

fn encode(c: Char) -> Text {
  claim result.bytes == encoded("{c}")
  claim 0 < result.size <= 12

  var spelling = ""
  character = "{c}"
  for at, byte in character.bytes {
    invariant spelling.bytes == encoded(character.bytes[..at])

    // With a colon or a leading space, a line that continues a value could pass for a field or a
    // fold.
    if byte is '!'..='~' and byte is not '=' | ':' {
      spelling.push(byte)
    } else {
      spelling.push('=')
      spelling.push(hex_digits[byte / 16])
      spelling.push(hex_digits[byte % 16])
    }
  }

  spelling
}

// Whether a text can come before a value, and be told apart from it and from its encoding.
pub spec fn is_head(text: [u8]) -> Bool {
  text.size > 0 and every byte in text { byte is '!'..='~' and byte is not ':' | '=' }
}

// The lines that a reader of 2.1 finds, once it has undone the soft breaks and the encoding.
pub spec fn unquoted_lines(text: [u8]) -> [[u8]] {
  rejoined(split_lines(text)).map(line => decoded_line(line))
}

// A line that ends with `=` goes on in the next one, whether or not it says that it's encoded.
spec fn rejoined(lines: [[u8]]) -> [[u8]] {
  claim (result.size == 0) == (lines.size == 0)

  last = lines.last() else return []
  front = rejoined(lines[..lines.size - 1])
  if front.last() is some(above) and is_broken(above) {
    front[..front.size - 1] + [above[..above.size - 1] + last]
  } else {
    front + [last]
  }
}

spec fn is_broken(line: [u8]) -> Bool { line.size > 0 and line[line.size - 1] == '=' }

spec fn decoded_line(line: [u8]) -> [u8] {
  opaque

  (head, some(value)) = line.cut(':') else return line
  bare_head = head.strip_suffix(";CHARSET=UTF-8;ENCODING=QUOTED-PRINTABLE") else return line
  bare_head + [':'] + with_lfs(decoded(value))
}

spec fn decoded(text: [u8]) -> [u8] {
  first = text.first() else return []
  if first == '=' and text.size >= 3 and digit_of(text[1]) < 16 and digit_of(text[2]) < 16 {
    [u8(16 * digit_of(text[1]) + digit_of(text[2]))] + decoded(text[3..])
  } else {
    [first] + decoded(text[1..])
  }
}

// Each CR LF is read as an LF.
spec fn with_lfs(text: [u8]) -> [u8] {
  last = text.last() else return []
  is_pair = last == '\n' and text.size >= 2 and text[text.size - 2] == '\r'
  with_lfs(text[..text.size - if is_pair { 2 } else { 1 }]) + [last]
}

// Whether a text is all ASCII, has no folds, and has only lines that 2.1 allows.
pub spec fn is_well_quoted(text: [u8]) -> Bool {
  (every byte in text { byte < 0x80 })
    and unfolded(text) == text
    and every line in split_lines(text) { is_good_line(line) }
}

// A line is only longer than 75 bytes if it has none of its value, and a soft break never splits a
// character.
spec fn is_good_line(line: [u8]) -> Bool {
  value = line.cut(':').1 else line
  (every byte in line { byte is ' '..='~' })
    and (line.size <= 75 or value == "=" or value == "")
    and (not is_broken(value) or has_whole_characters(value[..value.size - 1]))
}

spec fn has_whole_characters(text: [u8]) -> Bool {
  opaque

  is_utf8(decoded(text)) and every at in max(0, text.size - 2)..text.size { text[at] != '=' }
}

// Whether no line that continues a value could pass for a field.
pub spec fn continues_safely(lines: [[u8]]) -> Bool {
  every at in 1..lines.size {
    if is_broken(lines[at - 1]) { not lines[at].has(':') }
  }
}
