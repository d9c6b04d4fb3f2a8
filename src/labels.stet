// Finds the standard labels that come nearest to one that a person typed.

part proofs/labels

import unicode
import ./contact { counts_as_space }

// A label that address books share. Its name is written as a value of the TYPE parameter.
pub type Label =
  | home
  | work
  | voice
  | cell
  | fax
  | pager
  | text
  | video
  | textphone
  | car
  | iphone
  | main
  | postal
  | parcel
  | other

table broader(label: Label) -> Label? {
  :iphone or :car => :cell
  :cell           => :voice
  _               => none
}

fn is_calling(label: Label) -> Bool { label is :voice | :cell | :car | :iphone }

// Whether a label names a use other than spoken calls.
fn is_silent(label: Label) -> Bool { label is :fax | :pager | :text | :textphone }

// Whether a number with these labels looks as if it took no calls.
fn seems_silent(labels: [Label]) -> Bool {
  claim result == are_only_silent(labels)

  labels.any(label => is_silent(label)) and not labels.any(label => is_calling(label))
}

// If it's exact, the labels say all that the typed one did.
pub data Match { labels: List<Label>, is_exact: Bool }

// The broader labels that a caller gives for its own, which are found however they're capitalized.
pub type Glossary { by_key: Map<Text, List<Label>> }

pub fn Glossary.new(broader_labels: Map<Text, List<Label>>) -> Glossary {
  claim result.is_made_from(broader_labels)

  entries = broader_labels.entry_list()
  var by_key = Map<Text, List<Label>>()
  for at, entry in entries {
    invariant every key: Text { by_key.get(key) == last_listed(entries[..at], key) }

    by_key[unicode.name_key(entry.key)] = entry.value
  }

  Glossary { by_key }
}

pub fn Glossary.nearest(self, typed: Str, supported: [Label]) -> Match {
  claim every label in result.labels { supported.has(label) }

  // A match is exact just if each word names a supported label, unless those would hide that a
  // shared line takes calls. It then has just those labels.
  claim every broader_labels: Map<Text, List<Label>> {
    words = words_of(unicode.name_key(typed))
    if @is_made_from(broader_labels) {
      result.is_exact
        == (has_every_word(supported, words)
          and not (is_label_of_shared_line(typed, broader_labels) and name_only_silent(words)))
    }
  }

  claim result.is_exact == says_the_same(result.labels, typed)

  // Otherwise each label is a broader one.
  claim every broader_labels: Map<Text, List<Label>> {
    if @is_made_from(broader_labels) and not result.is_exact {
      are_broader(result.labels, typed, broader_labels)
    }
  }

  // Exact or not, the labels never make a shared line look as if it took no calls.
  claim every broader_labels: Map<Text, List<Label>> {
    if @is_made_from(broader_labels) { not hides_calls(result.labels, typed, broader_labels) }
  }

  key = unicode.name_key(typed)
  words = words_of(key)
  if exact_labels(words, supported) is some(named) {
    labels = fit(named, supported)
    proof silent_as_named(labels, words)
    proof shared_words_name_calls(supported, phrases_of(key))
    if not @overrules(key, labels) { return Match { labels, is_exact: true } }
  }

  phrases = phrases_of(key)
  readings = if @by_key.get(key) is some(given) { [given] } else { implied_by(phrases) }
  prove every broader_labels: Map<Text, List<Label>> {
    if @is_made_from(broader_labels) {
      every meanings in readings {
        every meaning in meanings { is_meant(meaning, key, phrases, broader_labels) }
      }
    }
  }

  labels = replacements(readings, supported)
  proof silent_as_named(labels, words)
  Match { labels, is_exact: false }
}

// An entry gives way to the labels that its words name, unless they'd hide that it's a shared line.
fn Glossary.overrules(self, key: Str, named: [Label]) -> Bool {
  seems_silent(named) and @by_key.get(key) is some(given) and is_shared([given])
}

// Whether a label says that a number takes only faxes. A slash may mean a shared line, as in
// "phone/fax", and an unknown word may mean anything, as in "not fax".
pub fn Glossary.means_fax(self, typed: Str) -> Bool {
  claim every broader_labels: Map<Text, List<Label>> {
    if @is_made_from(broader_labels) { result == is_label_of_fax(typed, broader_labels) }
  }

  key = unicode.name_key(typed)
  if @by_key.get(key) is some(given) { return given.has(:fax) and not given.has(:voice) }
  [words] = phrases_of(key) else return false
  words.has("fax")
    and not words.has("voice")
    and words.all(word => is_filler(word) or meaning_of(word) is not none)
}

// The supported labels that stand in for a typed one, given the meanings of each of its phrases.
fn replacements(readings: [List<Label>], supported: [Label]) -> List<Label> {
  claim every label in result { supported.has(label) }
  claim every label in result {
    label == :other or any meanings in readings {
      any meaning in meanings { covers(label, meaning) }
    }
  }

  claim if is_shared(readings) { not are_only_silent(result) }

  var labels = List<Label>()
  for label in readings.flat_map(meanings => fit(meanings, supported)) { labels.push_unique(label) }

  if is_shared(readings) and seems_silent(labels) { labels.retain(label => not is_silent(label)) }
  if labels.is_empty() and supported.has(:other) { labels.push(:other) }
  labels
}

// Whether a line with these meanings takes both spoken calls and something silent.
fn is_shared(readings: [List<Label>]) -> Bool {
  readings.any(meanings => takes_calls(meanings))
    and readings.any(meanings => meanings.any(meaning => is_silent(meaning)))
}

// A mobile is taken to be for spoken calls, but a mobile fax isn't.
fn takes_calls(meanings: [Label]) -> Bool {
  meanings.has(:voice)
    or (meanings.any(meaning => is_calling(meaning))
      and not meanings.any(meaning => is_silent(meaning)))
}

// The label that each word names, if they all name supported ones.
fn exact_labels(words: [Str], supported: [Label]) -> List<Label>? {
  claim (result is not none) == has_every_word(supported, words)
  claim if result is some(named) {
    has_every_word(named, words) and every label in named {
      supported.has(label) and any word in words { names(word, label) }
    }
  }

  if words.is_empty() { return none }
  var named = List<Label>()
  for word in words {
    label = try named_by(word)
    if not supported.has(label) { return none }
    named.push(label)
  }

  named
}

fn words_of(key: Str) -> List<Str> { phrases_of(key).flat_map(words => words) }

// The words between slashes. Those of one phrase describe one thing, as in "private office", while
// "work/personal" names two.
fn phrases_of(key: Str) -> List<List<Str>> {
  key.split('/')
    .map(phrase => unicode.split_where(phrase, is_separator).filter(word => not word.is_empty()))
}

fn is_separator(c: Char) -> Bool {
  counts_as_space(c)
    or c is ',' | '-' | '_' | '(' | ')' | ':' | '.' | '#'
    or c is '\u{2013}' | '\u{2014}'  // These are the en dash and the em dash.
}

fn named_by(word: Str) -> Label? {
  claim every label: Label { (result == label) == names(word, label) }

  if word is "mobile" | "cellular" { :cell } else { Label.from_name(word) }
}

// The meanings of each phrase. One unknown word can change what the others mean, as in "not work"
// or "post office". So a label that has one implies nothing.
fn implied_by(phrases: [List<Str>]) -> List<List<Label>> {
  claim every meanings in result {
    every meaning in meanings {
      any words in phrases {
        any word in words { implies_in(phrases, word, meaning) }
      }
    }
  }

  claim if describe_shared_line(phrases) { is_shared(result) }

  has_silent_word =
    phrases.any(words => words.any(word => meaning_of(word) is some(label) and is_silent(label)))
  var readings = List<List<Label>>()
  for at, words in phrases {
    // A phrase that mentions something silent, or calls, passes that on to its meanings.
    invariant every done in phrases[..at] {
      if mention_silent(done) {
        any meanings in readings { has_silent(meanings) }
      }
    }

    invariant every done in phrases[..at] {
      if has_silent_word and mention_calls(done) {
        any meanings in readings { takes_calls(meanings) }
      }
    }

    readings.push(meanings_of(words, has_silent_word) else return [])
  }

  readings
}

// The meanings of one phrase, or none if it has an unknown word.
fn meanings_of(words: [Str], has_silent_word: Bool) -> List<Label>? {
  claim (result is not none) == every word in words { is_known(word) }
  claim if result is some(meanings) {
    every meaning in meanings {
      any word in words {
        implies(word, meaning) or (has_silent_word and is_phone(word) and meaning is :voice)
      }
    }
  }

  claim if result is some(meanings) { has_silent(meanings) == mention_silent(words) }
  claim if result is some(meanings) and has_silent_word and mention_calls(words) {
    takes_calls(meanings)
  }

  beside = Set.of(words.filter_map(word => meaning_of(word)))
  prove if beside.any(label => is_silent(label)) { mention_silent(words) }
  var meanings = List<Label>()
  for at, typed in words {
    invariant has_silent(meanings) == mention_silent(words[..at])
    invariant every word in words[..at] {
      if names(word, :voice) { meanings.has(:voice) }
    }

    invariant every word in words[..at] {
      if has_silent_word and not mention_silent(words) and suggests_calls(word) {
        any meaning in meanings { is_calling(meaning) }
      }
    }

    // "Phone" adds nothing to "work phone", but in "phone/fax" it says that the line takes calls.
    word = if has_silent_word and typed is "phone" | "telephone" { "landline" } else { typed }
    if is_filler(word) or gives_way(word, beside) { continue }
    meanings.push(try meaning_of(word))
  }

  meanings
}

// Some words suggest their label only if nothing beside them says otherwise. A private office isn't
// a home, and a landline fax takes no spoken calls.
fn gives_way(word: Str, beside: Set<Label>) -> Bool {
  match word {
    "personal" | "private" => beside.has(:work)
    "landline" => beside.any(label => is_silent(label))
    else => false
  }
}

fn meaning_of(word: Str) -> Label? {
  claim every meaning: Label { (result == meaning) == implies(word, meaning) }

  named_by(word) else category_of(word)
}

table category_of(word: Str) -> Label? {
  "house" or "apartment" or "flat" or "cottage" or "residence" => :home
  "personal" or "private"                  => :home
  "office" or "business" or "company" or "desk" or "job" => :work
  "android" or "smartphone" or "cellphone" => :cell
  "landline"                               => :voice
  "sms"                                    => :text
  "beeper"                                 => :pager
  "tty"                                    => :textphone
  "mailing"                                => :postal
  "shipping" or "delivery"                 => :parcel
  else                                     => none
}

// These words don't change which standard label applies.
fn is_filler(word: Str) -> Bool {
  word is "phone" | "telephone" | "number" | "line" | "email" | "address"
    or word is "direct" | "second" | "summer" | "holiday"
    or word.bytes.all(byte => byte.is_digit())
}

// The supported labels that come nearest to the meanings of one phrase.
fn fit(meanings: [Label], supported: [Label]) -> List<Label> {
  claim every label in result { supported.has(label) }

  // A supported label is kept. None is added unless it covers a given one.
  claim every meaning in meanings {
    if supported.has(meaning) { result.has(meaning) }
  }

  claim every label in result {
    any meaning in meanings { covers(label, meaning) }
  }

  // If they're all supported, none is added at all.
  claim if meanings.size > 0 and meanings.all(meaning => supported.has(meaning)) {
    every label in result { meanings.has(label) }
  }

  is_spoken = takes_calls(meanings)
  var labels = List<Label>()
  for meaning in meanings {
    label = widen(meaning, supported) else continue
    if label is not :voice or is_spoken { labels.push_unique(label) }
  }

  labels
}

fn widen(label: Label, supported: [Label]) -> Label? {
  claim if result is some(found) { supported.has(found) and covers(found, label) }
  claim if supported.has(label) { result == label }
  decreases Int(label)

  if supported.has(label) { label } else { widen(try broader(label), supported) }
}

// Whether all that can be called `narrow` can also be called `wide`.
spec fn covers(wide: Label, narrow: Label) -> Bool {
  match wide {
    :voice => narrow is :voice | :cell | :iphone | :car
    :cell => narrow is :cell | :iphone | :car
    else => wide == narrow
  }
}

// Whether these labels say all that a typed one does, and no more.
pub spec fn says_the_same(labels: [Label], typed: Str) -> Bool {
  opaque

  if not (unicode.name_key(typed) returns _ and words_of(unicode.name_key(typed)) returns _) {
    return false
  }

  are_named_by(labels, words_of(unicode.name_key(typed)))
}

spec fn are_named_by(labels: [Label], words: [Str]) -> Bool {
  has_every_word(labels, words) and every label in labels {
    any word in words { names(word, label) }
  }
}

spec fn has_every_word(labels: [Label], words: [Str]) -> Bool {
  words.size > 0 and every word in words {
    any label in labels { names(word, label) }
  }
}

spec fn names(word: [u8], label: Label) -> Bool {
  opaque

  word == label.name or (label is :cell and (word == "mobile" or word == "cellular"))
}

spec fn implies(word: Str, meaning: Label) -> Bool {
  opaque

  names(word, meaning) or category_of(word) == meaning
}

// In a label with a word for a silent one, a phone is a line for calls.
spec fn implies_in(phrases: [List<Str>], word: Str, meaning: Label) -> Bool {
  implies(word, meaning)
    or (is_phone(word) and meaning is :voice and any words in phrases { mention_silent(words) })
}

// Whether each label is `other`, or covers one of the meanings of a typed label.
pub spec fn are_broader(
  labels: [Label],
  typed: Str,
  broader_labels: Map<Text, List<Label>>,
) -> Bool {
  opaque

  if not (unicode.name_key(typed) returns _ and phrases_of(unicode.name_key(typed)) returns _) {
    return false
  }

  key = unicode.name_key(typed)
  phrases = phrases_of(key)
  every label in labels {
    label == :other or any meaning: Label {
      covers(label, meaning) and is_meant(meaning, key, phrases, broader_labels)
    }
  }
}

// A label that the caller lists means only what it's listed under. Any other means what its words
// do.
spec fn is_meant(
  meaning: Label,
  key: Str,
  phrases: [List<Str>],
  broader_labels: Map<Text, List<Label>>,
) -> Bool {
  opaque

  if any own, _ in broader_labels { has_key(own, key) } {
    any own, given in broader_labels { has_key(own, key) and given.has(meaning) }
  } else {
    any words in phrases {
      any word in words { implies_in(phrases, word, meaning) }
    }
  }
}

// Whether a typed label is a fax's, by the caller's last entry for it, or else by its words.
pub spec fn is_label_of_fax(typed: Str, broader_labels: Map<Text, List<Label>>) -> Bool {
  opaque

  if not (unicode.name_key(typed) returns _) { return false }
  key = unicode.name_key(typed)
  if last_listed(broader_labels.entry_list(), key) is some(given) {
    return given.has(:fax) and not given.has(:voice)
  }

  if not (phrases_of(key) returns _) { return false }
  phrases = phrases_of(key)
  phrases.size == 1
    and any word in phrases[0] { names(word, :fax) }
    and every word in phrases[0] { not names(word, :voice) and is_known(word) }
}

// Whether a shared line has a silent label and no calling one, so that nobody would ring it.
pub spec fn hides_calls(
  labels: [Label],
  typed: Str,
  broader_labels: Map<Text, List<Label>>,
) -> Bool {
  is_label_of_shared_line(typed, broader_labels) and are_only_silent(labels)
}

spec fn are_only_silent(labels: [Label]) -> Bool {
  has_silent(labels) and every label in labels { not covers(:voice, label) }
}

spec fn name_only_silent(words: [Str]) -> Bool {
  opaque

  any word in words {
    any label: Label { names(word, label) and has_silent([label]) }
  }
    and every word in words {
      every label: Label { not (names(word, label) and covers(:voice, label)) }
    }
}

spec fn has_silent(labels: [Label]) -> Bool {
  labels.has(:fax) or labels.has(:pager) or labels.has(:text) or labels.has(:textphone)
}

// Whether a typed label is a shared line's, by the caller's last entry for it, or else by its
// words.
spec fn is_label_of_shared_line(typed: Str, broader_labels: Map<Text, List<Label>>) -> Bool {
  opaque

  if not (unicode.name_key(typed) returns _) { return false }
  key = unicode.name_key(typed)
  if last_listed(broader_labels.entry_list(), key) is some(given) {
    return given.has(:voice) and has_silent(given)
  }

  phrases_of(key) returns _ and describe_shared_line(phrases_of(key))
}

spec fn describe_shared_line(phrases: [List<Str>]) -> Bool {
  any words in phrases { mention_silent(words) }
    and any words in phrases { mention_calls(words) }
    and every words in phrases {
      every word in words { is_known(word) }
    }
}

spec fn mention_silent(words: [Str]) -> Bool {
  any word in words {
    any meaning: Label { implies(word, meaning) and has_silent([meaning]) }
  }
}

// Beside a word for a silent label, only "voice" itself says that a number takes calls.
spec fn mention_calls(words: [Str]) -> Bool {
  any word in words { names(word, :voice) }
    or (not mention_silent(words) and any word in words { suggests_calls(word) })
}

spec fn suggests_calls(word: Str) -> Bool {
  is_phone(word) or any meaning: Label { implies(word, meaning) and covers(:voice, meaning) }
}

spec fn is_phone(word: Str) -> Bool { word is "phone" | "telephone" }

spec fn is_known(word: Str) -> Bool {
  is_filler(word) or any meaning: Label { implies(word, meaning) }
}

spec fn last_listed(entries: [MapEntry<Text, List<Label>>], key: Str) -> List<Label>? {
  claim if result is some(given) {
    any entry in entries { has_key(entry.key, key) and entry.value == given }
  } else {
    every entry in entries { not has_key(entry.key, key) }
  }

  last = try entries.last()
  if has_key(last.key, key) { last.value } else { last_listed(entries[..entries.size - 1], key) }
}

spec fn has_key(own: Str, key: Str) -> Bool {
  unicode.name_key(own) returns _ and unicode.name_key(own) == key
}

// Whether a glossary has the caller's last entry for each label, and nothing else.
pub spec fn Glossary.is_made_from(self, broader_labels: Map<Text, List<Label>>) -> Bool {
  opaque

  every key: Text {
    @by_key.get(key) == last_listed(broader_labels.entry_list(), key)
  }
}
