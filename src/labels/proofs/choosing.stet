// Lemmas about labels whose words each name a standard one.

part of choosing

// The labels that some words name are as silent as those words.
proof fn silent_as_named(labels: [Label], words: [Str]) {
  claim if are_named_by(labels, words) {
    labels_are_silent_not_calling(labels) == words_name_silent_not_calling(words)
  }

  prove every word in words {
    every label: Label { names(word, label) == (named_by(word) == label) }
  }
}

// So only an entry can make a label shared while its words name no calling label.
proof fn shared_words_name_calls(supported: [Label], phrases: [List<Str>]) {
  spec words = phrases.flat_map(phrase => phrase)
  claim if has_every_word(supported, words) and phrases_describe_shared_line(phrases) {
    not words_name_silent_not_calling(words)
  }

  prove every word in words {
    every label: Label {
      if names(word, label) and word_suggests_calls(word) { covers(:voice, label) }
    }
  }
}
