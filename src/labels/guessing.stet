// Guesses what a label means from its words, each of which may change what the others mean.

import ./shared_lines { is_shared, takes_calls }
import ./standard { Label, is_calling, is_silent }
import ./terms {
  implies, implies_in, is_known, is_phone, labels_include_silent, names,
  phrases_describe_shared_line, word_suggests_calls, words_imply_calls, words_imply_silent,
}
import ./vocabulary { is_filler, meaning_of }

// The meanings of each phrase. One unknown word can change what the others mean, as in "not work"
// or "post office". So a label that has one implies nothing.
pub fn implied_by(phrases: [List<Str>]) -> List<List<Label>> {
  claim every meanings in result {
    every meaning in meanings {
      any words in phrases {
        any word in words { implies_in(phrases, word, meaning) }
      }
    }
  }

  claim if phrases_describe_shared_line(phrases) { is_shared(result) }

  has_silent_word =
    phrases.any(words => words.any(word => meaning_of(word) is some(label) and is_silent(label)))
  var readings = List<List<Label>>()
  for at, words in phrases {
    // A phrase that mentions something silent, or calls, passes that on to its meanings.
    invariant every done in phrases[..at] {
      if words_imply_silent(done) {
        any meanings in readings { labels_include_silent(meanings) }
      }
    }

    invariant every done in phrases[..at] {
      if has_silent_word and words_imply_calls(done) {
        any meanings in readings { takes_calls(meanings) }
      }
    }

    readings.push(meanings_of(words, has_silent_word) else return [])
  }

  readings
}

// The meanings of one phrase, or none if it has an unknown word.
fn meanings_of(words: [Str], has_silent_word: Bool) -> List<Label>? {
  claim (result is not none) == every word in words { is_known(word) }
  claim if result is some(meanings) {
    every meaning in meanings {
      any word in words {
        implies(word, meaning) or (has_silent_word and is_phone(word) and meaning is :voice)
      }
    }
  }

  claim if result is some(meanings) { labels_include_silent(meanings) == words_imply_silent(words) }
  claim if result is some(meanings) and has_silent_word and words_imply_calls(words) {
    takes_calls(meanings)
  }

  beside = Set.of(words.filter_map(word => meaning_of(word)))
  prove if beside.any(label => is_silent(label)) { words_imply_silent(words) }
  var meanings = List<Label>()
  for at, typed in words {
    invariant labels_include_silent(meanings) == words_imply_silent(words[..at])
    invariant every word in words[..at] {
      if names(word, :voice) { meanings.has(:voice) }
    }

    invariant every word in words[..at] {
      if has_silent_word and not words_imply_silent(words) and word_suggests_calls(word) {
        any meaning in meanings { is_calling(meaning) }
      }
    }

    // "Phone" adds nothing to "work phone", but in "phone/fax" it says that the line takes calls.
    word = if has_silent_word and typed is "phone" | "telephone" { "landline" } else { typed }
    if is_filler(word) or gives_way(word, beside) { continue }
    meanings.push(try meaning_of(word))
  }

  meanings
}

// Some words suggest their label only if nothing beside them says otherwise. A private office isn't
// a home, and a landline fax takes no spoken calls.
fn gives_way(word: Str, beside: Set<Label>) -> Bool {
  match word {
    "personal" | "private" => beside.has(:work)
    "landline" => beside.any(label => is_silent(label))
    else => false
  }
}
