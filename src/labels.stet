// Finds the standard labels that come nearest to one that a person typed.

import unicode

// A label that address books share. Its name is written as a value of the TYPE parameter.
pub type Label =
  | home
  | work
  | voice
  | cell
  | fax
  | pager
  | text
  | video
  | textphone
  | car
  | iphone
  | main
  | postal
  | parcel
  | other

table broader(label: Label) -> Label? {
  :iphone or :car => :cell
  :cell           => :voice
  _               => none
}

// If it's exact, the labels say all that the typed one did.
pub data Match { labels: List<Label>, is_exact: Bool }

// The broader labels that a caller gives for its own, which are found however they're capitalized.
pub type Glossary { by_key: Map<Text, List<Label>> }

pub fn Glossary.new(broader_labels: Map<Text, List<Label>>) -> Glossary {
  Glossary {
    by_key: Map.of(
      broader_labels.entry_list(),
      entry => (unicode.name_key(entry.key), entry.value),
    ),
  }
}

pub fn Glossary.nearest(self, typed: Str, supported: [Label]) -> Match {
  claim every label in result.labels { supported.has(label) }

  key = unicode.name_key(typed)
  words = unicode.split_where(key, is_separator).filter(word => not word.is_empty())
  named = words.filter_map(word => named_by(word))
  is_exact =
    named.size > 0 and named.size == words.size and named.all(label => supported.has(label))
  meanings = if is_exact { named } else { @by_key.get(key) else implied_by(words) }
  Match { labels: fit(meanings, supported), is_exact }
}

fn is_separator(c: Char) -> Bool { c.is_space() or c is ',' | '/' | '-' | '_' | '(' | ')' }

fn named_by(word: Str) -> Label? {
  if word is "mobile" | "cellular" { :cell } else { Label.from_name(word) }
}

// One unknown word can change what the others mean, as in "not work" or "post office". So a label
// that has one implies nothing.
fn implied_by(words: [Str]) -> List<Label> {
  var meanings = List<Label>()
  for word in words {
    if is_filler(word) { continue }
    meaning = named_by(word) else category_of(word) else return []
    meanings.push(meaning)
  }

  meanings
}

table category_of(word: Str) -> Label? {
  "house" or "apartment" or "flat" or "cottage" or "residence" => :home
  "personal" or "private"                  => :home
  "office" or "business" or "company" or "desk" or "job" => :work
  "android" or "smartphone" or "cellphone" => :cell
  "landline"                               => :voice
  "sms"                                    => :text
  "beeper"                                 => :pager
  "tty"                                    => :textphone
  "mailing"                                => :postal
  "shipping" or "delivery"                 => :parcel
  else                                     => none
}

// These words don't change which standard label applies.
fn is_filler(word: Str) -> Bool {
  word is "phone" | "telephone" | "number" | "line" | "email" | "address"
    or word is "direct" | "second" | "summer" | "holiday"
    or word.bytes.all(byte => byte.is_digit())
}

fn fit(meanings: [Label], supported: [Label]) -> List<Label> {
  claim every label in result { supported.has(label) }

  // A supported label is kept. Apart from `other`, none is added unless it covers a given one.
  claim every meaning in meanings {
    if supported.has(meaning) { result.has(meaning) }
  }

  claim every label in result {
    label == :other or any meaning in meanings { covers(label, meaning) }
  }

  var labels = List<Label>()
  for meaning in meanings {
    if widen(meaning, supported) is some(label) { labels.push_unique(label) }
  }

  if labels.is_empty() and supported.has(:other) { labels.push(:other) }
  labels
}

fn widen(label: Label, supported: [Label]) -> Label? {
  claim if result is some(found) { supported.has(found) and covers(found, label) }
  claim if supported.has(label) { result == label }
  decreases Int(label)

  if supported.has(label) { label } else { widen(try broader(label), supported) }
}

// Whether all that can be called `narrow` can also be called `wide`.
spec fn covers(wide: Label, narrow: Label) -> Bool {
  match wide {
    :voice => narrow is :voice | :cell | :iphone | :car
    :cell => narrow is :cell | :iphone | :car
    else => wide == narrow
  }
}
