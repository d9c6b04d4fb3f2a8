// Lemmas about percent-encoding a URL.

part of urls

proof fn encodes_by_replacing(url: [u8]) {
  claim url.replace(`\`, "%5C").replace("\n", "%0A") == percent_encoded(url)

  replaces_each(url, '\\', "%5C")
  replaces_each(url.replace(`\`, "%5C"), '\n', "%0A")
  if url.size > 0 {
    front = url[..url.size - 1]
    encodes_by_replacing(front)
    replaces_each(front, '\\', "%5C")
    replaces_each(front.replace(`\`, "%5C"), '\n', "%0A")
  }
}

proof fn encoding_adds_no_break(url: [u8]) {
  require not has_unicode_break(url)
  decreases url.size
  claim not has_unicode_break(percent_encoded(url))
  claim break_so_far(percent_encoded(url)) == break_so_far(url)

  if url.size > 0 { encoding_adds_no_break(url[..url.size - 1]) }
}
