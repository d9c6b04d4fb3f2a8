// Lemmas about folding and unfolding a text.

part of folding

pub proof fn has_no_folds(text: [u8]) {
  require not text.has('\r')
  claim unfolded(text) == text
}

// Two texts unfold separately if no fold straddles them.
pub proof fn unfolds_apart(front: [u8], back: [u8]) {
  require back.size > 0 and back[0] != '\n' and back[0] != ' ' and back[0] != '\t'
  claim unfolded(front + back) == unfolded(front) + unfolded(back)

  if front.size >= 1 { unfolds_apart(front[1..], back) }
  if front.size >= 3 { unfolds_apart(front[3..], back) }
}

proof fn continues_well(folded: [u8], piece: Str) {
  require is_well_folded(folded + ['\r', '\n'])
  require piece.size < 75 and not piece.has('\r') and not piece.has('\n')
  claim is_well_folded(folded + ['\r', '\n', ' '] + piece.bytes + ['\r', '\n'])

  line = [' '] + piece.bytes
  splits_apart(folded + ['\r', '\n'], line + ['\r', '\n'])
}

proof fn joining_adds_no_break(lines: [Line]) {
  spec text = lines.flat_map(line => line.bytes + ['\r', '\n'])

  require every line in lines { not has_unicode_break(line) }
  decreases lines.size

  claim is_ended(text) and not has_unicode_break(text)

  if lines.size > 0 { joining_adds_no_break(lines[..lines.size - 1]) }
}

proof fn unfolding_hides_no_break(text: [u8]) {
  decreases text.size
  claim if has_unicode_break(text) { has_unicode_break(unfolded(text)) }

  if text.size >= 1 { unfolding_hides_no_break(text[1..]) }
  if text.size >= 3 { unfolding_hides_no_break(text[3..]) }
}
