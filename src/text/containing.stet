// Terms and lemmas for claims that one text is inside another.

import ./cleaning { cleaned, cleaned_keeps_start, unicode_break_size }

pub spec fn includes(whole: [u8], part: [u8]) -> Bool {
  opaque

  any at in 0..=whole.size { part.is_prefix_of(whole[at..]) }
}

pub spec fn includes_all(whole: [u8], parts: [[u8]]) -> Bool {
  every part in parts { includes(whole, part) }
}

spec fn start_of(whole: [u8], part: [u8]) -> Int {
  opaque

  claim if includes(whole, part) {
    0 <= result <= whole.size and part.is_prefix_of(whole[result..])
  }

  for at in 0..whole.size {
    invariant every before in 0..at { not part.is_prefix_of(whole[before..]) }

    if part.is_prefix_of(whole[at..]) { return at }
  }

  whole.size
}

pub proof fn includes_middle(before: [u8], part: [u8], after: [u8]) {
  claim includes(before + part + after, part)

  prove part.is_prefix_of((before + part + after)[before.size..])
}

pub proof fn includes_inner(whole: [u8], middle: [u8], parts: [[u8]]) {
  claim if includes(whole, middle) and includes_all(middle, parts) { includes_all(whole, parts) }

  if not (includes(whole, middle) and includes_all(middle, parts)) { return }
  prove every part in parts { includes(whole, part) } by {
    at = start_of(whole, middle) + start_of(middle, part)
    includes_middle(whole[..at], part, whole[at + part.size..])
  }
}

pub proof fn includes_around(before: [u8], middle: [u8], after: [u8], parts: [[u8]]) {
  claim if includes_all(middle, parts) { includes_all(before + middle + after, parts) }

  includes_middle(before, middle, after)
  includes_inner(before + middle + after, middle, parts)
}

pub proof fn join_includes(parts: [[u8]], separator: [u8]) {
  decreases parts.size
  claim includes_all(parts.join(separator), parts)

  if parts.last() is some(last) {
    front = parts[..parts.size - 1]
    join_includes(front, separator)
    includes_middle(if front.is_empty() { [] } else { front.join(separator) + separator }, last, [])
  }
}

spec fn is_suffix(end: [u8], whole: [u8]) -> Bool {
  end.size <= whole.size and whole[whole.size - end.size..] == end
}

// This holds even where a CR and an LF meet, since the one line break then ends the first text and
// starts the second.
proof fn cleaned_keeps_end(front: [u8], end: [u8]) {
  require not is_continuation_byte(end, 0)
  decreases end.size
  claim is_suffix(cleaned(end), cleaned(front + end))

  if end.size > 0 {
    cleaned_keeps_end(front, end[..end.size - max(1, unicode_break_size(end, end.size - 1))])
  }
}

pub proof fn cleaned_includes(whole: [u8], part: [u8]) {
  require includes(whole, part) and is_utf8(part)
  claim includes(cleaned(whole), cleaned(part))

  if part.is_empty() { return }
  front = whole[..start_of(whole, part)]
  cleaned_keeps_end(front, part)
  cleaned_keeps_start(front + part, whole)

  // So the cleaned part ends a text that the cleaned whole starts with.
  prove cleaned(part)
    .is_prefix_of(cleaned(whole)[cleaned(front + part).size - cleaned(part).size..])
}
