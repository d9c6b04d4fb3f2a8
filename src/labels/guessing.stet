// Guesses what a label means from its words, each of which may change what the others mean.

import ./standard { Label, is_calling, takes_calls }
import ./terms {
  implies, is_phone, labels_include_silent, names, phrases_describe_shared_line, phrases_imply,
  word_suggests_calls, words_imply_calls, words_imply_silent,
}
import ./vocabulary { are_built_in, has_silent_word, meaning_of }

// Where a label has a word for a silent label, as seen from one of its phrases.
type SilentWord = in_this_phrase | only_in_another_phrase | nowhere

// Some words depend on the others. A private office isn't a home, and a landline fax takes no
// spoken calls. "Phone" adds nothing to "work phone", but in "phone/fax" it says that the line
// takes calls.
table meaning_in_context(word: Str, is_beside_work: Bool, silent_word: SilentWord) -> Label? {
  "personal" or "private" | true | _                       => none
  "landline"              | _    | :in_this_phrase         => none
  "phone" or "telephone"  | _    | :only_in_another_phrase => :voice
  _                       | _    | _                       => meaning_of(word)
}

// The meanings of each phrase. One unknown word can change what the others mean, as in "not work"
// or "post office". So a label that has one implies nothing.
pub fn implied_by(phrases: [List<Str>]) -> List<List<Label>> {
  claim every meanings in result {
    every meaning in meanings { phrases_imply(phrases, meaning) }
  }

  // Neither use of a shared line is lost.
  claim if phrases_describe_shared_line(phrases) {
    any meanings in result { takes_calls(meanings) }
      and any meanings in result { labels_include_silent(meanings) }
  }

  if not phrases.all(words => are_built_in(words)) { return [] }
  label_has_silent_word = phrases.any(words => has_silent_word(words))
  phrases.map(words => meanings_of(words, label_has_silent_word))
}

// The meanings of one phrase.
fn meanings_of(words: [Str], label_has_silent_word: Bool) -> List<Label> {
  claim every meaning in result {
    any word in words {
      implies(word, meaning) or (label_has_silent_word and is_phone(word) and meaning is :voice)
    }
  }

  claim labels_include_silent(result) == words_imply_silent(words)
  claim if label_has_silent_word and words_imply_calls(words) { takes_calls(result) }

  is_beside_work = words.any(word => meaning_of(word) == :work)
  silent_word: SilentWord = if not label_has_silent_word {
    :nowhere
  } else if has_silent_word(words) {
    :in_this_phrase
  } else {
    :only_in_another_phrase
  }

  meanings = words.filter_map(word => meaning_in_context(word, is_beside_work, silent_word))
  prove every word in words {
    if names(word, :voice) { meanings.has(:voice) }
  }

  prove every word in words {
    if silent_word is :only_in_another_phrase and word_suggests_calls(word) {
      any meaning in meanings { is_calling(meaning) }
    }
  }

  meanings
}
