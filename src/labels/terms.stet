// The terms of the claims about labels. Only claims use these. They take the splitting of a label
// and the lists of built-in words from the code, and repeat the rest on purpose, so that a slip
// there can't change both.
//
// A word *names* the standard label that says just the same, as "mobile" does `cell`. It *implies*
// that one, or else the one that it falls under, as "SMS" does `text`.

import unicode
import ./splitting { phrases_of }
import ./standard { Label }
import ./vocabulary { category_of, is_filler }

// Whether all that can be called `narrow` can also be called `wide`.
pub spec fn covers(wide: Label, narrow: Label) -> Bool {
  match wide {
    :voice => narrow is :voice | :cell | :iphone | :car
    :cell => narrow is :cell | :iphone | :car
    else => wide == narrow
  }
}

// Whether these labels say all that a typed one does, and no more.
pub spec fn says_the_same(labels: [Label], typed: Str) -> Bool {
  opaque

  if not (unicode.name_key(typed) returns _ and phrases_of(unicode.name_key(typed)) returns _) {
    return false
  }

  are_named_by(labels, words_in(phrases_of(unicode.name_key(typed))))
}

pub spec fn words_in(phrases: [List<Str>]) -> [Str] { phrases.flat_map(words => words) }

pub spec fn are_named_by(labels: [Label], words: [Str]) -> Bool {
  has_every_word(labels, words) and every label in labels {
    any word in words { names(word, label) }
  }
}

pub spec fn has_every_word(labels: [Label], words: [Str]) -> Bool {
  words.size > 0 and every word in words {
    any label in labels { names(word, label) }
  }
}

pub spec fn names(word: [u8], label: Label) -> Bool {
  opaque

  word == label.name or (label is :cell and (word == "mobile" or word == "cellular"))
}

pub spec fn implies(word: Str, meaning: Label) -> Bool {
  opaque

  names(word, meaning) or category_of(word) == meaning
}

pub spec fn phrases_imply(phrases: [List<Str>], meaning: Label) -> Bool {
  any words in phrases {
    any word in words { implies_in(phrases, word, meaning) }
  }
}

// In a label with a word for a silent one, a phone is a line for calls.
spec fn implies_in(phrases: [List<Str>], word: Str, meaning: Label) -> Bool {
  implies(word, meaning)
    or (is_phone(word) and meaning is :voice and any words in phrases { words_imply_silent(words) })
}

// Whether each label is `other`, or covers one of the meanings of a typed label.
pub spec fn are_broader(
  labels: [Label],
  typed: Str,
  broader_labels: Map<Text, List<Label>>,
) -> Bool {
  opaque

  if not (unicode.name_key(typed) returns _ and phrases_of(unicode.name_key(typed)) returns _) {
    return false
  }

  key = unicode.name_key(typed)
  phrases = phrases_of(key)
  every label in labels {
    label == :other or any meaning: Label {
      covers(label, meaning) and is_meant(meaning, key, phrases, broader_labels)
    }
  }
}

// A label that the caller lists means only what it's listed under. Any other means what its words
// do.
spec fn is_meant(
  meaning: Label,
  key: Str,
  phrases: [List<Str>],
  broader_labels: Map<Text, List<Label>>,
) -> Bool {
  opaque

  if any own, _ in broader_labels { has_key(own, key) } {
    any own, given in broader_labels { has_key(own, key) and given.has(meaning) }
  } else {
    phrases_imply(phrases, meaning)
  }
}

// Whether a typed label is a fax's, by the caller's last entry for it, or else by its words.
pub spec fn is_label_of_fax(typed: Str, broader_labels: Map<Text, List<Label>>) -> Bool {
  opaque

  if not (unicode.name_key(typed) returns _) { return false }
  key = unicode.name_key(typed)
  if last_listed(broader_labels.entry_list(), key) is some(given) {
    return given.has(:fax) and not given.has(:voice)
  }

  if not (phrases_of(key) returns _) { return false }
  phrases = phrases_of(key)
  phrases.size == 1
    and any word in phrases[0] { names(word, :fax) }
    and every word in phrases[0] { not names(word, :voice) and is_known(word) }
}

// Whether a shared line has a silent label and no calling one, so that nobody would ring it.
pub spec fn hides_calls(
  labels: [Label],
  typed: Str,
  broader_labels: Map<Text, List<Label>>,
) -> Bool {
  is_label_of_shared_line(typed, broader_labels) and labels_are_silent_not_calling(labels)
}

// Whether some label is a silent one, and none is a calling one.
pub spec fn labels_are_silent_not_calling(labels: [Label]) -> Bool {
  labels_include_silent(labels) and every label in labels { not covers(:voice, label) }
}

// Whether some word names a silent label, and none names a calling one.
pub spec fn words_name_silent_not_calling(words: [Str]) -> Bool {
  opaque

  any word in words {
    any label: Label { names(word, label) and labels_include_silent([label]) }
  }
    and every word in words {
      every label: Label { not (names(word, label) and covers(:voice, label)) }
    }
}

pub spec fn labels_include_silent(labels: [Label]) -> Bool {
  labels.has(:fax) or labels.has(:pager) or labels.has(:text) or labels.has(:textphone)
}

// Whether a typed label is a shared line's, by the caller's last entry for it, or else by its
// words.
pub spec fn is_label_of_shared_line(typed: Str, broader_labels: Map<Text, List<Label>>) -> Bool {
  opaque

  if not (unicode.name_key(typed) returns _) { return false }
  key = unicode.name_key(typed)
  if last_listed(broader_labels.entry_list(), key) is some(given) {
    return given.has(:voice) and labels_include_silent(given)
  }

  phrases_of(key) returns _ and phrases_describe_shared_line(phrases_of(key))
}

pub spec fn phrases_describe_shared_line(phrases: [List<Str>]) -> Bool {
  any words in phrases { words_imply_silent(words) }
    and any words in phrases { words_imply_calls(words) }
    and every words in phrases {
      every word in words { is_known(word) }
    }
}

pub spec fn words_imply_silent(words: [Str]) -> Bool {
  any word in words {
    any meaning: Label { implies(word, meaning) and labels_include_silent([meaning]) }
  }
}

// Beside a word for a silent label, only "voice" itself says that a number takes calls.
pub spec fn words_imply_calls(words: [Str]) -> Bool {
  any word in words { names(word, :voice) }
    or (not words_imply_silent(words) and any word in words { word_suggests_calls(word) })
}

pub spec fn word_suggests_calls(word: Str) -> Bool {
  is_phone(word) or any meaning: Label { implies(word, meaning) and covers(:voice, meaning) }
}

pub spec fn is_phone(word: Str) -> Bool { word is "phone" | "telephone" }

pub spec fn is_known(word: Str) -> Bool {
  is_filler(word) or any meaning: Label { implies(word, meaning) }
}

pub spec fn last_listed(entries: [MapEntry<Text, List<Label>>], key: Str) -> List<Label>? {
  claim if result is some(given) {
    any entry in entries { has_key(entry.key, key) and entry.value == given }
  } else {
    every entry in entries { not has_key(entry.key, key) }
  }

  last = try entries.last()
  if has_key(last.key, key) { last.value } else { last_listed(entries[..entries.size - 1], key) }
}

spec fn has_key(own: Str, key: Str) -> Bool {
  unicode.name_key(own) returns _ and unicode.name_key(own) == key
}
