// Decides which texts are blank, and where the visible part of any other starts.

part proofs/blanks

import ./cleaning { cleaned, cleaned_keeps_start, writable }

// Whether a card would show nothing of a text but whitespace.
pub fn is_blank(text: Str) -> Bool {
  claim result == not is_visible(text)

  first_visible(text) is none
}

// Whether the first character that isn't blank is a digit from 0 to 9.
pub fn starts_with_digit(text: Str) -> Bool {
  claim result == is_numbered(text)

  first_visible(text) is some(c) and c is '0'..='9'
}

fn first_visible(text: Str) -> Char? {
  spec code = first_visible_char(cleaned(text))
  claim if result is some(c) { code == Int(c) } else { code is none }

  shown = writable(text)
  for c in shown.chars {
    invariant first_visible_char(shown) == first_visible_char(_rest)

    if not counts_as_space(c) { return c }
  }

  none
}

// Zero-width characters and marks of direction are often left over from pasting.
pub fn counts_as_space(c: Char) -> Bool {
  c.is_space()
    or c is '\u{200b}'..='\u{200f}' | '\u{202a}'..='\u{202e}'
    or c is '\u{2060}' | '\u{2066}'..='\u{2069}' | '\u{feff}'
}

// Whether a card would show something of a text besides whitespace.
pub spec fn is_visible(text: [u8]) -> Bool {
  opaque

  has_visible_char(cleaned(text))
}

pub spec fn has_visible_char(text: [u8]) -> Bool {
  any code in utf8_chars(text) { not is_white_space(code) and not is_invisible(code) }
}

// Unicode's White_Space property.
spec fn is_white_space(code: Int) -> Bool {
  code is 0x9..=0xd | 0x20 | 0x85 | 0xa0 | 0x1680 | 0x2000..=0x200a
    or code is 0x2028 | 0x2029 | 0x202f | 0x205f | 0x3000
}

// The other characters that README.md counts as whitespace.
spec fn is_invisible(code: Int) -> Bool {
  code is 0x200b..=0x200f | 0x202a..=0x202e | 0x2060 | 0x2066..=0x2069 | 0xfeff
}

// Whether the first character that isn't blank is a digit from 0 to 9.
pub spec fn is_numbered(text: [u8]) -> Bool {
  opaque

  claim if result { is_visible(text) }

  first_visible_char(cleaned(text)) is some(code) and code is 0x30..=0x39
}

spec fn first_visible_char(text: [u8]) -> Int? {
  utf8_chars(text).first_where(code => not is_white_space(code) and not is_invisible(code))
}
