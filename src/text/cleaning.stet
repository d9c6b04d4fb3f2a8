// Decides which characters a card can hold, and which end a line, in every version.

part proofs/cleaning

// Returns as much of a text as a card can hold. The format has just one kind of line break, and no
// way to write any other control character but a tab.
pub fn writable(text: Str) -> Text {
  claim result.bytes == cleaned(text)
  claim not has_unicode_break(result)

  var kept = List<u8>(), at = 0
  kept.reserve(text.size)
  while at < text.size {
    // What's been read is cleaned, and each line break is read whole.
    invariant 0 <= at <= text.size and kept == cleaned(text.bytes[..at])
    invariant not is_inside_break(text, at)
    decreases text.size - at

    if line_break_size(text, at) is some(size) {
      kept.push('\n')
      at += size
    } else {
      if not is_unwritable(Char(text[at])) { kept.push(text[at]) }
      at += 1
    }
  }

  kept.into_text() else panic("only whole characters are changed or removed")
}

// The size of the line break that starts at an offset, if one does.
fn line_break_size(text: Str, at: Int) -> Int? {
  require 0 <= at < text.size

  match text[at] {
    '\n' | '\u{b}' | '\u{c}' => 1
    '\r' => if text.get(at + 1) == '\n' { 2 } else { 1 }
    0xc2 if text[at + 1] == 0x85 => 2                                  // U+0085
    0xe2 if text[at + 1] == 0x80 and text[at + 2] is 0xa8 | 0xa9 => 3  // U+2028 and U+2029
    else => none
  }
}

pub fn has_unwritable(text: Str) -> Bool {
  claim result == loses_characters(text)

  text.bytes.any(byte => is_unwritable(Char(byte)))
}

fn is_unwritable(c: Char) -> Bool {
  c is '\u{0}'..='\u{1f}' | '\u{7f}' and c is not '\t' | '\n' | '\u{b}' | '\u{c}' | '\r'
}

// What a reader should get back for a text. Each line break is an LF, and any other control
// character but a tab is gone.
pub spec fn cleaned(text: [u8]) -> [u8] {
  claim is_clean(result)
  claim if is_clean(text) and not has_unicode_break(text) { result == text }

  last = text.last() else return []
  break_size = unicode_break_size(text, text.size - 1)
  if break_size > 0 { return cleaned(text[..text.size - break_size]) + ['\n'] }
  front = text[..text.size - 1]
  cleaned(front) + match last {
    '\r' | '\u{b}' | '\u{c}' => ['\n']
    '\n' => if front.last() == '\r' { [] } else { ['\n'] }
    else => if is_control(last) { [] } else { [last] }
  }
}

// Two lines never run together. Whichever line break is between them, a reader gets one LF there.
pub proof fn lines_stay_apart(first: [u8], ending: [u8], second: [u8]) {
  require is_line_ending(ending) and not is_continuation_byte(second, 0)

  // The ending is a whole line break, and not half of a CR LF.
  require not (first.last() == '\r' and ending == "\n")
  require not (ending == "\r" and second.first() == '\n')

  decreases second.size
  claim cleaned(first + ending + second) == cleaned(first) + ['\n'] + cleaned(second)

  if second.size > 0 {
    last_size = max(1, unicode_break_size(second, second.size - 1))
    lines_stay_apart(first, ending, second[..second.size - last_size])
  }
}

// Every mandatory break in Unicode's rules for breaking lines (UAX #14).
spec fn is_line_ending(text: [u8]) -> Bool {
  text is "\r\n" | "\n" | "\u{b}" | "\u{c}" | "\r" | "\u{85}" | "\u{2028}" | "\u{2029}"
}

pub spec fn loses_characters(text: [u8]) -> Bool {
  opaque

  any byte in text {
    is_control(byte) and byte is not '\r' | '\n' | '\u{b}' | '\u{c}'
  }
}

spec fn is_control(byte: u8) -> Bool { (byte < ' ' and byte != '\t') or byte == 0x7f }

// Whether a text can be on one line, for every reader.
pub spec fn is_printable(text: [u8]) -> Bool {
  not has_unicode_break(text) and every byte in text { not is_control(byte) }
}

// Whether a text has U+0085, U+2028 or U+2029, at which some readers end a line.
pub spec fn has_unicode_break(text: [u8]) -> Bool {
  any at in 0..text.size { unicode_break_size(text, at) > 0 }
}

// The size of the one that ends with this byte, or 0 if none does.
pub spec fn unicode_break_size(text: [u8], last: Int) -> Int {
  require 0 <= last < text.size

  if last >= 1 and text[last - 1] == 0xc2 and text[last] == 0x85 { return 2 }
  if last >= 2 and text[last - 2] == 0xe2 and text[last - 1] == 0x80 and text[last] is 0xa8 | 0xa9 {
    3
  } else {
    0
  }
}

pub spec fn is_clean(text: [u8]) -> Bool {
  every byte in text { byte == '\n' or not is_control(byte) }
}
