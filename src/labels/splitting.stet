// Splits a typed label into its words.

import unicode
import ../text/blanks { counts_as_space }

// The words between slashes. Those of one phrase describe one thing, as in "private office", while
// "work/personal" names two.
pub fn phrases_of(key: Str) -> List<List<Str>> {
  key.split('/')
    .map(phrase => unicode.split_where(phrase, is_separator).filter(word => not word.is_empty()))
}

fn is_separator(c: Char) -> Bool {
  counts_as_space(c)
    or c is ',' | '-' | '_' | '(' | ')' | ':' | '.' | '#'
    or c is '\u{2013}' | '\u{2014}'  // These are the en dash and the em dash.
}
