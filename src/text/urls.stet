// Makes a URL safe on a line of a card, in every version.

part proofs/urls

import ./cleaning { break_so_far, cleaned, has_unicode_break, is_printable, writable }
import ./replacing { replaces_each }

// A URL is written without escapes, though some readers undo them anyway. So a backslash is
// percent-encoded, like a line break, and both kinds of reader get the same link.
pub fn url_value(url: Str) -> Text {
  claim result.bytes == percent_encoded(cleaned(url)) by { encodes_by_replacing(cleaned(url)) }
  claim is_printable(result) by { encoding_adds_no_break(cleaned(url)) }

  writable(url).replace(`\`, "%5C").replace("\n", "%0A")
}

pub spec fn percent_encoded(url: [u8]) -> [u8] {
  url.flat_map(byte => match byte {
    '\\' => ['%', '5', 'C']
    '\n' => ['%', '0', 'A']
    else => [byte]
  })
}
