// Lemmas about labels whose words each name a standard one.

part of choosing

// The labels that some words name are as silent as those words.
proof fn silent_as_named(labels: [Label], words: [Str]) {
  claim if are_named_by(labels, words) {
    labels_are_silent_not_calling(labels) == words_name_silent_not_calling(words)
  }

  prove every word in words {
    every label: Label { names(word, label) == (named_by(word) == label) }
  }
}
