// Lemmas about texts that start with something visible.

part of blanks

pub proof fn starts_visibly(text: Str) {
  require text.size > 0 and ' ' < text[0] < 0x7f
  claim is_visible(text)

  cleaned_keeps_start(text.bytes[..1], text)
}

proof fn chars_keep_start(start: [u8], whole: [u8]) {
  require start.is_prefix_of(whole)
  decreases start.size
  claim utf8_chars(start).is_prefix_of(utf8_chars(whole))

  if start.size > 0 and utf8_whole(start, 0) {
    chars_keep_start(start[utf8_width(start[0])..], whole[utf8_width(start[0])..])
  }
}

proof fn join_keeps_start(parts: [[u8]], separator: [u8]) {
  require parts.size > 0
  decreases parts.size
  claim parts[0].is_prefix_of(parts.join(separator))

  if parts.size > 1 { join_keeps_start(parts[..parts.size - 1], separator) }
}

pub proof fn joins_visibly(texts: [Text], separator: [u8]) {
  spec whole = texts.map(text => text.bytes).join(separator)
  claim if texts.first() is some(first) and is_visible(first) { is_visible(whole) }

  first = texts.first() else return
  join_keeps_start(texts.map(text => text.bytes), separator)
  cleaned_keeps_start(first, whole)
  chars_keep_start(cleaned(first), cleaned(whole))
}
