// Lemmas for claims about code that replaces one byte wherever it appears.

pub proof fn replaces_each(text: [u8], target: u8, spelling: [u8]) {
  decreases text.size
  claim text.replace([target], spelling)
    == text.flat_map(byte => if byte == target { spelling } else { [byte] })

  if text.find_bytes([target]) is some(at) {
    replaces_none(text[..at], target, spelling)
    replaces_each(text[at + 1..], target, spelling)
  }
}

proof fn replaces_none(text: [u8], target: u8, spelling: [u8]) {
  require not text.has(target)
  claim text.flat_map(byte => if byte == target { spelling } else { [byte] }) == text
}
