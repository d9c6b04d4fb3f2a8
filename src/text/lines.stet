// The lines of a card, which are folded in 3.0 and 4.0, and quoted in 2.1.

part proofs/lines

// A field of a card before it's laid out. The head is its group, its name and its parameters.
pub data ContentLine { head: Text, value: Text }

pub spec fn ContentLine.whole(self) -> [u8] { @head.bytes + [':'] + @value.bytes }

// A line of a card before it's folded, without its ending. A line break would end it early, and
// leading whitespace would make it part of the line above.
pub type Line = Text
  where it.size > 0 and it[0] != ' ' and it[0] != '\t' and not it.has('\r') and not it.has('\n')

// The most bytes that a line may have once it's laid out, not counting its ending.
pub const max_line_size = 75

// The lines that a lenient reader finds. It ends one at CR LF, and at a bare CR or LF too.
pub spec fn split_lines(text: [u8]) -> [[u8]] {
  decreases text.size

  if text.is_empty() { return [] }
  end = text.find_where(byte => byte is '\r' | '\n') else return [text]
  is_pair = text[end] == '\r' and end + 1 < text.size and text[end + 1] == '\n'
  [text[..end]] + split_lines(text[end + if is_pair { 2 } else { 1 }..])
}
