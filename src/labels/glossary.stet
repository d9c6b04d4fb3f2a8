// Looks a label up in the profile's `broader_labels`.

import unicode
import ./standard { Label }
import ./terms { last_listed }

// The broader labels that a caller gives for its own, which are found however they're capitalized.
pub type Glossary { by_key: Map<Text, List<Label>> }

pub fn Glossary.new(broader_labels: Map<Text, List<Label>>) -> Glossary {
  claim result.has_entries_of(broader_labels)

  entries = broader_labels.entry_list()
  var by_key = Map<Text, List<Label>>()
  for at, entry in entries {
    invariant every key: Text { by_key.get(key) == last_listed(entries[..at], key) }

    by_key[unicode.name_key(entry.key)] = entry.value
  }

  Glossary { by_key }
}

// The entry for a whole label, given that label's `unicode.name_key`.
pub fn Glossary.entry_for(self, key: Str) -> [Label]? {
  claim every broader_labels: Map<Text, List<Label>> {
    if @has_entries_of(broader_labels) { result == last_listed(broader_labels.entry_list(), key) }
  }

  @by_key.get(key)
}

// Whether a glossary has the caller's last entry for each label, and nothing else.
pub spec fn Glossary.has_entries_of(self, broader_labels: Map<Text, List<Label>>) -> Bool {
  opaque

  every key: Text {
    @by_key.get(key) == last_listed(broader_labels.entry_list(), key)
  }
}
