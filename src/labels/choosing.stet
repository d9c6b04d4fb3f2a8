// Finds the standard labels that come nearest to one that a person typed.

part proofs/choosing

import unicode
import ./glossary { Glossary }
import ./guessing { implied_by }
import ./shared_lines { is_shared, would_hide_calls }
import ./splitting { phrases_of }
import ./standard { Label, broader, is_silent, takes_calls }
import ./terms {
  are_broader, are_named_by, covers, has_every_word, hides_calls, is_label_of_shared_line,
  labels_are_silent_not_calling, names, phrases_imply, says_the_same, words_in,
  words_name_silent_not_calling,
}
import ./vocabulary { named_by }

// If it's exact, the labels say all that the typed one did.
pub data Match { labels: List<Label>, is_exact: Bool }

pub fn nearest_match(typed: Str, supported: [Label], glossary: Glossary) -> Match {
  claim every label in result.labels { supported.has(label) }

  // A match is exact just if each word names a supported label, unless those would hide that a
  // shared line takes calls. It then has just those labels.
  claim every broader_labels: Map<Text, List<Label>> {
    words = words_in(phrases_of(unicode.name_key(typed)))
    if glossary.has_entries_of(broader_labels) {
      result.is_exact
        == (has_every_word(supported, words)
          and not (is_label_of_shared_line(typed, broader_labels)
            and words_name_silent_not_calling(words)))
    }
  }

  claim result.is_exact == says_the_same(result.labels, typed)

  // Otherwise each label is a broader one.
  claim every broader_labels: Map<Text, List<Label>> {
    if glossary.has_entries_of(broader_labels) and not result.is_exact {
      are_broader(result.labels, typed, broader_labels)
    }
  }

  // Exact or not, the labels never make a shared line look as if it took no calls.
  claim every broader_labels: Map<Text, List<Label>> {
    if glossary.has_entries_of(broader_labels) {
      not hides_calls(result.labels, typed, broader_labels)
    }
  }

  key = unicode.name_key(typed)
  phrases = phrases_of(key)
  entry = glossary.entry_for(key)
  if exact_labels(phrases, supported) is some(labels)
      and not would_hide_calls(labels, entry, phrases) {
    proof silent_as_named(labels, words_in(phrases))
    return Match { labels, is_exact: true }
  }

  labels = replacements(entry, phrases, supported)
  proof silent_as_named(labels, words_in(phrases))
  Match { labels, is_exact: false }
}

// The supported labels that stand in for a typed one, by its entry, or else by its words.
fn replacements(entry: [Label]?, phrases: [List<Str>], supported: [Label]) -> List<Label> {
  claim every label in result { supported.has(label) }
  claim every label in result {
    label == :other or any meaning: Label {
      covers(label, meaning)
        and if entry is some(given) { given.has(meaning) } else { phrases_imply(phrases, meaning) }
    }
  }

  claim if is_shared(entry, phrases) { not labels_are_silent_not_calling(result) }

  var labels = if entry is some(given) {
    widen_all(given, supported)
  } else {
    guessed_labels(phrases, supported)
  }

  if would_hide_calls(labels, entry, phrases) { labels.retain(label => not is_silent(label)) }
  if labels.is_empty() and supported.has(:other) { labels.push(:other) }
  labels
}

fn guessed_labels(phrases: [List<Str>], supported: [Label]) -> List<Label> {
  claim every label in result {
    supported.has(label)
      and any meaning: Label { covers(label, meaning) and phrases_imply(phrases, meaning) }
  }

  var labels = List<Label>()
  for meanings in implied_by(phrases) {
    for label in widen_all(meanings, supported) { labels.push_unique(label) }
  }

  labels
}

// The labels that the words name, if there are any words and they all name supported ones.
fn exact_labels(phrases: [List<Str>], supported: [Label]) -> List<Label>? {
  claim (result is not none) == has_every_word(supported, words_in(phrases))
  claim if result is some(named) {
    are_named_by(named, words_in(phrases)) and every label in named { supported.has(label) }
  }

  var named = List<Label>()
  for words in phrases {
    for word in words {
      label = try named_by(word)
      if not supported.has(label) { return none }
      named.push_unique(label)
    }
  }

  if named.is_empty() { none } else { named }
}

// The supported labels that come nearest to the meanings of an entry or of one phrase.
fn widen_all(meanings: [Label], supported: [Label]) -> List<Label> {
  claim every label in result { supported.has(label) }

  // A supported label is kept. None is added unless it covers a given one.
  claim every meaning in meanings {
    if supported.has(meaning) { result.has(meaning) }
  }

  claim every label in result {
    any meaning in meanings { covers(label, meaning) }
  }

  // If they're all supported, none is added at all.
  claim if meanings.size > 0 and meanings.all(meaning => supported.has(meaning)) {
    every label in result { meanings.has(label) }
  }

  is_spoken = takes_calls(meanings)
  var labels = List<Label>()
  for meaning in meanings {
    label = widen(meaning, supported) else continue
    if label is not :voice or is_spoken { labels.push_unique(label) }
  }

  labels
}

fn widen(label: Label, supported: [Label]) -> Label? {
  claim if result is some(found) { supported.has(found) and covers(found, label) }
  claim if supported.has(label) { result == label }
  decreases Int(label)

  if supported.has(label) { label } else { widen(try broader(label), supported) }
}
