// Lemmas about cleaning a text a piece at a time.

part of cleaning

pub proof fn cleaned_keeps_start(start: [u8], whole: [u8]) {
  require break_so_far(start) == 0
  decreases whole.size
  claim if start.is_prefix_of(whole) { cleaned(start).is_prefix_of(cleaned(whole)) }

  if whole.size > start.size { cleaned_keeps_start(start, whole[..whole.size - 1]) }
}

// Whether a line break has bytes on both sides of an offset.
spec fn is_inside_break(text: [u8], at: Int) -> Bool {
  0 < at < text.size
    and ((text[at - 1] == '\r' and text[at] == '\n')
      or unicode_break_size(text, at) > 0
      or (at + 1 < text.size and unicode_break_size(text, at + 1) == 3))
}

// The bytes at the end of a text that could start U+0085, U+2028 or U+2029, as one number.
pub spec fn break_so_far(text: [u8]) -> Int {
  match text {
    [.., 0xc2] => 0xc2
    [.., 0xe2] => 0xe2
    [.., 0xe2, 0x80] => 0xe280
    else => 0
  }
}
