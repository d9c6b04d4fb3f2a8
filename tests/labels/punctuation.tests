// Labels are often pasted, along with their punctuation and invisible characters.

import cardwriter { Card, Field, Profile, Version, write }
import sim
import ../characters { invisible_characters, separating_punctuation }
import ../helpers { ada_with_phones, body, lost, taking }
import ../reader { read_card }

fn car_kit() -> Profile {
  taking(:phone, Field { max_values: 1, labels: [:cell, :fax] })
}

fn card_with_mobile_after(label: Str, recipient: Profile) -> Card {
  write(ada_with_phones([label, "Mobile:"]), recipient)
}

test "punctuation doesn't hide a fax or a mobile" {
  card =
    card_with_mobile_after(each("Fax:", "Fax.", "Fax #2", "Work – fax", "Fax\u{200e}"), car_kit())
  expect body(card) == ["TEL;TYPE=cell:222"]
  expect lost(card) == [(1, :value(:outranked))]
}

test "a word that's unknown stays so" {
  card = card_with_mobile_after("Fax no.", car_kit())
  expect body(card) == ["TEL:111"]
  expect lost(card) == [(1, :label([])), (2, :value(:outranked))]
}

test "an entry matches only the whole label, with its punctuation" {
  var recipient = car_kit()
  recipient.broader_labels["Telefax:"] = [:fax]
  recipient.broader_labels["Telekopie"] = [:fax]
  expect body(card_with_mobile_after(each("TELEFAX:", "Telekopie"), recipient))
    == ["TEL;TYPE=cell:222"]
  expect body(card_with_mobile_after(each("Telefax", "Telekopie:"), recipient)) == ["TEL:111"]
}

const separators = " \t{separating_punctuation}{invisible_characters}"

const vocabulary = "Fax Fax Fax Mobile work private voice phone landline SMS 2 no /"

type WordCount = Int where 1 <= it <= 4

test "separators around a label's words change neither its labels nor its rank" (
  count: WordCount,
  field: Field,
  version: Version,
) {
  words = List.filled_by(count, _ => sim.one_of(vocabulary.words().list()))
  var typed = some_separators(0)
  for at, word in words {
    typed.add("{word}{some_separators(if at + 1 < count { 1 } else { 0 })}")
  }

  recipient = taking(:phone, field, version)
  card = card_with_mobile_after(typed, recipient)
  plain = card_with_mobile_after(words.join(" "), recipient)
  expect numbers_in(card) == numbers_in(plain)
  expect lost(card) == lost(plain)
}

fn some_separators(at_least: Size) -> Text {
  List.filled_by(at_least + Sim.below(3), _ => "{sim.one_of(separators.char_list())}").join("")
}

// Each number in a card's order, with its standard labels.
fn numbers_in(card: Card) -> List<(Text, Text?)> {
  read_card(card.text)
    .filter(field => field.name == "TEL")
    .map(field => (field.parts[0], field.parameters.get("TYPE")))
}
