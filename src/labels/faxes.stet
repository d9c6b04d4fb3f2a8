// Says which numbers are faxes, since those give way to ones that can be called.

import unicode
import ./glossary { Glossary }
import ./splitting { phrases_of }
import ./standard { Label }
import ./terms { is_label_of_fax }
import ./vocabulary { are_built_in }

// Whether a label says that a number takes only faxes. A slash may mean a shared line, as in
// "phone/fax", and an unknown word may mean anything, as in "not fax".
pub fn means_fax(typed: Str, glossary: Glossary) -> Bool {
  claim every broader_labels: Map<Text, List<Label>> {
    if glossary.has_entries_of(broader_labels) { result == is_label_of_fax(typed, broader_labels) }
  }

  key = unicode.name_key(typed)
  if glossary.entry_for(key) is some(given) { return given.has(:fax) and not given.has(:voice) }
  [words] = phrases_of(key) else return false
  words.has("fax") and not words.has("voice") and are_built_in(words)
}
