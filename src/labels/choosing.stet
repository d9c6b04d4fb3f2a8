// Finds the standard labels that come nearest to one that a person typed.

part proofs/choosing

import unicode
import ./glossary { Glossary }
import ./guessing { implied_by }
import ./shared_lines { has_silent_label_and_no_calling_one, is_shared, takes_calls }
import ./splitting { phrases_of, words_of }
import ./standard { Label, broader, is_silent }
import ./terms {
  are_broader, are_named_by, covers, has_every_word, hides_calls, is_label_of_shared_line, is_meant,
  labels_are_silent_not_calling, names, phrases_describe_shared_line, says_the_same,
  word_suggests_calls, words_name_silent_not_calling,
}
import ./vocabulary { named_by }

// If it's exact, the labels say all that the typed one did.
pub data Match { labels: List<Label>, is_exact: Bool }

pub fn nearest_match(typed: Str, supported: [Label], glossary: Glossary) -> Match {
  claim every label in result.labels { supported.has(label) }

  // A match is exact just if each word names a supported label, unless those would hide that a
  // shared line takes calls. It then has just those labels.
  claim every broader_labels: Map<Text, List<Label>> {
    words = words_of(unicode.name_key(typed))
    if glossary.is_made_from(broader_labels) {
      result.is_exact
        == (has_every_word(supported, words)
          and not (is_label_of_shared_line(typed, broader_labels)
            and words_name_silent_not_calling(words)))
    }
  }

  claim result.is_exact == says_the_same(result.labels, typed)

  // Otherwise each label is a broader one.
  claim every broader_labels: Map<Text, List<Label>> {
    if glossary.is_made_from(broader_labels) and not result.is_exact {
      are_broader(result.labels, typed, broader_labels)
    }
  }

  // Exact or not, the labels never make a shared line look as if it took no calls.
  claim every broader_labels: Map<Text, List<Label>> {
    if glossary.is_made_from(broader_labels) {
      not hides_calls(result.labels, typed, broader_labels)
    }
  }

  key = unicode.name_key(typed)
  words = words_of(key)
  if exact_labels(words, supported) is some(named) {
    labels = fit(named, supported)
    proof silent_as_named(labels, words)
    proof shared_words_name_calls(supported, phrases_of(key))
    if not overrules(glossary, key, labels) { return Match { labels, is_exact: true } }
  }

  phrases = phrases_of(key)
  readings = if glossary.entry_for(key) is some(given) { [given] } else { implied_by(phrases) }
  prove every broader_labels: Map<Text, List<Label>> {
    if glossary.is_made_from(broader_labels) {
      every meanings in readings {
        every meaning in meanings { is_meant(meaning, key, phrases, broader_labels) }
      }
    }
  }

  labels = replacements(readings, supported)
  proof silent_as_named(labels, words)
  Match { labels, is_exact: false }
}

// An entry gives way to the labels that its words name, unless they'd hide that it's a shared line.
fn overrules(glossary: Glossary, key: Str, named: [Label]) -> Bool {
  has_silent_label_and_no_calling_one(named)
    and glossary.entry_for(key) is some(given)
    and is_shared([given])
}

// The supported labels that stand in for a typed one, given the meanings of each of its phrases.
fn replacements(readings: [List<Label>], supported: [Label]) -> List<Label> {
  claim every label in result { supported.has(label) }
  claim every label in result {
    label == :other or any meanings in readings {
      any meaning in meanings { covers(label, meaning) }
    }
  }

  claim if is_shared(readings) { not labels_are_silent_not_calling(result) }

  var labels = List<Label>()
  for label in readings.flat_map(meanings => fit(meanings, supported)) { labels.push_unique(label) }

  if is_shared(readings) and has_silent_label_and_no_calling_one(labels) {
    labels.retain(label => not is_silent(label))
  }

  if labels.is_empty() and supported.has(:other) { labels.push(:other) }
  labels
}

// The label that each word names, if they all name supported ones.
fn exact_labels(words: [Str], supported: [Label]) -> List<Label>? {
  claim (result is not none) == has_every_word(supported, words)
  claim if result is some(named) {
    has_every_word(named, words) and every label in named {
      supported.has(label) and any word in words { names(word, label) }
    }
  }

  if words.is_empty() { return none }
  var named = List<Label>()
  for word in words {
    label = try named_by(word)
    if not supported.has(label) { return none }
    named.push(label)
  }

  named
}

// The supported labels that come nearest to the meanings of one phrase.
fn fit(meanings: [Label], supported: [Label]) -> List<Label> {
  claim every label in result { supported.has(label) }

  // A supported label is kept. None is added unless it covers a given one.
  claim every meaning in meanings {
    if supported.has(meaning) { result.has(meaning) }
  }

  claim every label in result {
    any meaning in meanings { covers(label, meaning) }
  }

  // If they're all supported, none is added at all.
  claim if meanings.size > 0 and meanings.all(meaning => supported.has(meaning)) {
    every label in result { meanings.has(label) }
  }

  is_spoken = takes_calls(meanings)
  var labels = List<Label>()
  for meaning in meanings {
    label = widen(meaning, supported) else continue
    if label is not :voice or is_spoken { labels.push_unique(label) }
  }

  labels
}

fn widen(label: Label, supported: [Label]) -> Label? {
  claim if result is some(found) { supported.has(found) and covers(found, label) }
  claim if supported.has(label) { result == label }
  decreases Int(label)

  if supported.has(label) { label } else { widen(try broader(label), supported) }
}
