// A lemma about the parts of an address.

part of contact

// Rewording a visible first text changes only the first of the visible ones.
proof fn rewords_first(texts: [Text], reworded: [Text]) {
  require texts.size > 0 and reworded.size > 0 and reworded[1..] == texts[1..]
  require is_visible(texts[0]) and is_visible(reworded[0])
  claim reworded.filter(text => is_visible(text)).map(text => text.bytes)
    == [reworded[0].bytes] + texts.filter(text => is_visible(text)).map(text => text.bytes)[1..]
}
