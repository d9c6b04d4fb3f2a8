// The built-in words, and what each means by itself.

import ./standard { Label, is_silent }
import ./terms { implies, is_known, names, words_imply_silent }

pub fn named_by(word: Str) -> Label? {
  claim every label: Label { (result == label) == names(word, label) }

  if word is "mobile" | "cellular" { :cell } else { Label.from_name(word) }
}

pub fn meaning_of(word: Str) -> Label? {
  claim every meaning: Label { (result == meaning) == implies(word, meaning) }

  named_by(word) else category_of(word)
}

pub table category_of(word: Str) -> Label? {
  "house" or "apartment" or "flat" or "cottage" or "residence" => :home
  "personal" or "private"                  => :home
  "office" or "business" or "company" or "desk" or "job" => :work
  "android" or "smartphone" or "cellphone" => :cell
  "landline"                               => :voice
  "sms"                                    => :text
  "beeper"                                 => :pager
  "tty"                                    => :textphone
  "mailing"                                => :postal
  "shipping" or "delivery"                 => :parcel
  else                                     => none
}

// These words don't change which standard label applies.
pub fn is_filler(word: Str) -> Bool {
  word is "phone" | "telephone" | "number" | "line" | "email" | "address"
    or word is "direct" | "second" | "summer" | "holiday"
    or word.bytes.all(byte => byte.is_digit())
}

// Whether each word is a built-in one or a number.
pub fn are_built_in(words: [Str]) -> Bool {
  claim result == every word in words { is_known(word) }

  words.all(word => is_filler(word) or meaning_of(word) is not none)
}

// Whether some word means a fax, a pager, text messages or a textphone.
pub fn has_silent_word(words: [Str]) -> Bool {
  claim result == words_imply_silent(words)

  words.any(word => meaning_of(word) is some(label) and is_silent(label))
}
