// Folds long lines, as section 3.2 of RFC 6350 describes.

part proofs/folding

import ./cleaning { has_unicode_break }
import ./lines {
  Line, is_ended, is_one_line, max_line_size, split_lines, splits_apart, splits_back,
}

// Folds each line, and ends it with CR LF.
pub fn fold_lines(lines: [Line]) -> Text {
  // Unfolding gives back exactly these lines.
  claim unfolded(result) == lines.flat_map(line => line.bytes + ['\r', '\n'])
  claim split_lines(unfolded(result)) == lines.map(line => line.bytes) by { splits_back(lines) }
  claim is_well_folded(result)
  claim if every line in lines { not has_unicode_break(line) } {
    not has_unicode_break(result) and not has_unicode_break(unfolded(result))
  } by {
    joining_adds_no_break(lines)
    unfolding_hides_no_break(result)
  }

  var text = ""
  for line in lines {
    folded = fold(line)
    proof unfolds_apart(text, folded)
    proof splits_apart(text, folded)
    text.add(folded)
  }

  text
}

// A fold inside a character would leave invalid UTF-8, which a Text can't hold.
fn fold(line: Line) -> Text {
  claim unfolded(result) == line.bytes + ['\r', '\n']
  claim result.size > 0 and result[0] == line[0]
  claim is_ended(result) and is_well_folded(result)

  var folded: Text = line.first_bytes(max_line_size)
  var done = folded.size
  proof has_no_folds(folded)
  proof is_one_line(folded)
  while done < line.size {
    invariant 0 < done <= line.size and line.is_boundary(done)
    invariant folded.size > 0 and folded[0] == line[0]
    invariant unfolded(folded) == line.bytes[..done]
    invariant is_well_folded(folded.bytes + ['\r', '\n'])
    decreases line.size - done

    // The space that marks a continuation counts toward the line's size.
    piece = line[done..].first_bytes(max_line_size - 1)
    proof has_no_folds(piece)
    proof unfolds_apart(folded, ['\r', '\n', ' '] + piece.bytes)
    proof continues_well(folded, piece)
    folded.add("\r\n ")
    folded.add(piece)
    done += piece.size
  }

  proof unfolds_apart(folded, ['\r', '\n'])
  folded + "\r\n"
}

// What a reader makes of folded text: it removes each CR LF that has a space or a tab after it,
// along with that one space or tab.
pub spec fn unfolded(text: [u8]) -> [u8] {
  first = text.first() else return []
  if text.size >= 3 and first == '\r' and text[1] == '\n' and (text[2] == ' ' or text[2] == '\t') {
    unfolded(text[3..])
  } else {
    [first] + unfolded(text[1..])
  }
}

// Whether each line has at most the 75 bytes that the RFCs allow, and only whole characters.
pub spec fn is_well_folded(text: [u8]) -> Bool {
  every line in split_lines(text) { line.size <= 75 and is_utf8(line) }
}
