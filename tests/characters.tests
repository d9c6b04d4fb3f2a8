// The characters that README.md lists, in the order of their code points. They're written out here
// so that the tests don't take them from the code.

pub const invisible_characters = "\u{200b}\u{200c}\u{200d}\u{200e}\u{200f}\u{202a}\u{202b}\u{202c}"
  + "\u{202d}\u{202e}\u{2060}\u{2066}\u{2067}\u{2068}\u{2069}\u{feff}"

// Besides a slash, these separate the words of a label.
pub const separating_punctuation = "#(),-.:_–—"
