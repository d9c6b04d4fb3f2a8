// A shared line takes both spoken calls and something silent, such as faxes.

import ./standard { Label, is_calling, is_silent }
import ./terms {
  labels_are_silent_not_calling, labels_include_silent, phrases_describe_shared_line,
  word_suggests_calls, words_imply_calls,
}
import ./vocabulary { are_built_in, has_silent_word, meaning_of }

// Whether these labels would make a shared line look as if it took no calls.
pub fn would_hide_calls(labels: [Label], entry: [Label]?, phrases: [List<Str>]) -> Bool {
  claim result == (labels_are_silent_not_calling(labels) and is_shared(entry, phrases))

  labels.any(label => is_silent(label))
    and not labels.any(label => is_calling(label))
    and is_shared(entry, phrases)
}

// Whether a typed label is a shared line's, by its entry, or else by its words.
pub fn is_shared(entry: [Label]?, phrases: [List<Str>]) -> Bool {
  claim result
    == if entry is some(given) {
      given.has(:voice) and labels_include_silent(given)
    } else {
      phrases_describe_shared_line(phrases)
    }

  if entry is some(given) {
    return given.has(:voice) and given.any(label => is_silent(label))
  }

  phrases.any(words => has_silent_word(words))
    and phrases.any(words => speaks_of_calls(words))
    and phrases.all(words => are_built_in(words))
}

// "Mobile" and "phone" speak of calls by themselves, but not in "mobile fax" or "fax phone".
fn speaks_of_calls(words: [Str]) -> Bool {
  claim result == words_imply_calls(words)

  words.has("voice") or (not has_silent_word(words) and words.any(word => is_word_for_calls(word)))
}

fn is_word_for_calls(word: Str) -> Bool {
  claim result == word_suggests_calls(word)

  word is "phone" | "telephone" or (meaning_of(word) is some(label) and is_calling(label))
}
