// Labels are often pasted, along with their punctuation and invisible characters.

import cardwriter { Card, Contact, Field, Profile, write }
import ./helpers { body, lost, taking }

fn car_kit() -> Profile {
  taking(:phone, Field { max_values: 1, labels: [:cell, :fax] })
}

// A card with a phone that has this label, and then a mobile.
fn card_for(label: Str, recipient: Profile) -> Card {
  var ada = Contact.new("Ada")
  ada.add(:phone("111"), label)
  ada.add(:phone("222"), "Mobile:")
  write(ada, recipient)
}

test "punctuation doesn't hide a fax or a mobile" {
  card = card_for(each("Fax:", "Fax.", "Fax #2", "Work – fax", "Fax\u{200e}"), car_kit())
  expect body(card) == ["TEL;TYPE=cell:222"]
  expect lost(card) == [(1, :value(:outranked))]
}

test "a word that's unknown stays so" {
  card = card_for("Fax no.", car_kit())
  expect body(card) == ["TEL:111"]
  expect lost(card) == [(1, :label([])), (2, :value(:outranked))]
}

test "an entry matches only the whole label, with its punctuation" {
  var recipient = car_kit()
  recipient.broader_labels["Telefax:"] = [:fax]
  recipient.broader_labels["Telekopie"] = [:fax]
  expect body(card_for(each("TELEFAX:", "Telekopie"), recipient)) == ["TEL;TYPE=cell:222"]
  expect body(card_for(each("Telefax", "Telekopie:"), recipient)) == ["TEL:111"]
}
