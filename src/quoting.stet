// Lays lines out for vCard 2.1, which has no folds. A value that can't be written plainly is
// encoded as quoted-printable (section 6.7 of RFC 2045), whose own soft breaks keep its lines
// short.

import ./folding { ContentLine, Line, end_lines, max_line_size }

const encoding_parameters = ";CHARSET=UTF-8;ENCODING=QUOTED-PRINTABLE"
const hex_digits = "0123456789ABCDEF"

// Encodes each value that needs it, and ends each line with CR LF. A value's line breaks are LFs.
pub fn quote_lines(lines: [ContentLine]) -> Text {
  var laid_out = List<Line>()
  for line in lines {
    if is_plain(line) {
      laid_out.push("{line.head}:{line.value}")
    } else {
      laid_out.append(encoded_lines(line))
    }
  }

  end_lines(laid_out)
}

// A reader may take an `=` at the end of any line for a soft break.
fn is_plain(line: ContentLine) -> Bool {
  line.head.size + ":".size + line.value.size <= max_line_size
    and line.value.bytes.all(byte => byte is ' '..='~')
    and not line.value.ends_with("=")
}

fn encoded_lines(line: ContentLine) -> List<Line> {
  var lines = List<Line>(), current = "{line.head}{encoding_parameters}:"
  for c in line.value.replace("\n", "\r\n").chars {
    spelling = encode(c)

    // Each line leaves room for the `=` of a soft break.
    if current.size + spelling.size >= max_line_size {
      lines.push("{current}=")
      current.clear()
    }

    current.add(spelling)
  }

  lines.push(current)
  lines
}

fn encode(c: Char) -> Text {
  var spelling = ""
  for byte in "{c}".bytes {
    // With a colon or a leading space, a line that continues a value could pass for a field or a
    // fold.
    if byte is '!'..='~' and byte is not '=' | ':' {
      spelling.push(byte)
    } else {
      spelling.push('=')
      spelling.push(hex_digits[byte / 16])
      spelling.push(hex_digits[byte % 16])
    }
  }

  spelling
}
