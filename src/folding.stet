// Folds long lines, as section 3.2 of RFC 6350 describes.

// A line of a card before it's folded, without its ending. A line break would end it early, and
// leading whitespace would make it part of the line above.
pub type Line = Text
  where it.size > 0 and it[0] != ' ' and it[0] != '\t' and not it.has('\r') and not it.has('\n')

// The most bytes that a folded line may have, not counting its ending.
const max_line_size = 75

// Folds each line, and ends it with CR LF.
pub fn fold_lines(lines: [Line]) -> Text {
  // Unfolding gives back exactly these lines.
  claim unfolded(result) == lines.flat_map(line => line.bytes + ['\r', '\n'])

  var text = ""
  for line in lines {
    folded = fold(line)
    proof unfolds_apart(text, folded)
    text.add(folded)
  }

  text
}

// A fold inside a character would leave invalid UTF-8, which a Text can't hold.
fn fold(line: Line) -> Text {
  claim unfolded(result) == line.bytes + ['\r', '\n']
  claim result.size > 0 and result[0] == line[0]

  var folded: Text = line.first_bytes(max_line_size)
  var done = folded.size
  proof has_no_folds(folded)
  while done < line.size {
    invariant 0 < done <= line.size and line.is_boundary(done)
    invariant folded.size > 0 and folded[0] == line[0]
    invariant unfolded(folded) == line.bytes[..done]
    decreases line.size - done

    // The space that marks a continuation counts toward the line's size.
    piece = line[done..].first_bytes(max_line_size - 1)
    proof has_no_folds(piece)
    proof unfolds_apart(folded, ['\r', '\n', ' '] + piece.bytes)
    folded.add("\r\n ")
    folded.add(piece)
    done += piece.size
  }

  proof unfolds_apart(folded, ['\r', '\n'])
  folded + "\r\n"
}

// What a reader makes of folded text: it removes each CR LF that has a space or a tab after it,
// along with that one space or tab.
pub spec fn unfolded(text: [u8]) -> [u8] {
  first = text.first() else return []
  if text.size >= 3 and first == '\r' and text[1] == '\n' and (text[2] == ' ' or text[2] == '\t') {
    unfolded(text[3..])
  } else {
    [first] + unfolded(text[1..])
  }
}

proof fn has_no_folds(text: [u8]) {
  require not text.has('\r')
  claim unfolded(text) == text
}

// Two texts unfold separately if no fold straddles them.
proof fn unfolds_apart(front: [u8], back: [u8]) {
  require back.size > 0 and back[0] != '\n' and back[0] != ' ' and back[0] != '\t'
  claim unfolded(front + back) == unfolded(front) + unfolded(back)

  if front.size >= 1 { unfolds_apart(front[1..], back) }
  if front.size >= 3 { unfolds_apart(front[3..], back) }
}
