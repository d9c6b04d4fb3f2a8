// What is guessed from the words of a label that has no entry in `broader_labels`.

import cardwriter { Address, Contact, Field, Label, Profile, Version, write }
import ../helpers { ada_with_phones, body, lines_of, lost, taking }
import ./wording { Service, WordCount, described, labels_for }

test "a private office isn't a home" {
  ada = ada_with_phones(["Private office"])
  card = write(ada, taking(:phone, Field { labels: [:home] }))
  expect body(card) == ["TEL:111"]
  expect lost(card) == [(1, :label([]))]
  expect body(write(ada, Profile.standard(:v4))) == ["TEL;TYPE=work:111"]
}

test "a fax isn't a number to call" {
  ada = ada_with_phones(["Landline fax", "Mobile fax"])
  expect body(write(ada, taking(:phone, Field { labels: [:voice] }))) == ["TEL:111", "TEL:222"]
  card = write(ada, Profile.standard(:v4))
  expect body(card) == ["TEL;TYPE=fax:111", "TEL;TYPE=cell,fax:222"]
  expect lost(card) == [(1, :label([:fax]))]
}

test "a warehouse isn't a home" {
  var ada = Contact.new("Ada")
  ada.add(:address(Address { street: "1 Dock Road" }), "Warehouse")
  card = write(ada, Profile.standard(:v4))
  expect lines_of(card) == ["FN:Ada", "ADR:;;1 Dock Road;;;;"]
  expect lost(card) == [(1, :label([]))]
}

// Each of these words says where a number is.
table Place | label: Label | words: Str {
  home      | :home        | "Home house apartment flat cottage residence"
  work      | :work        | "Work office business company desk job"
}

// These may be said of a number in either place.
const anywhere = "Private personal direct second summer line phone 2 main mobile landline fax sms"

// These may be said of a number whatever it's for.
const any_service = "Landline mobile cell cellular cellphone smartphone Android iPhone car work 2"

test "a number is labeled with the place that it's in, and never with the other" (
  place: Place,
  count: WordCount,
  unknown: List<Label>,
  takes_custom_labels: Bool,
  version: Version,
) {
  field = Field { labels: Label.all.filter(label => not unknown.has(label)), takes_custom_labels }
  written = labels_for(described(place.words, anywhere, count), field, version)
  for other in Place.all {
    expect written.has(other.label) == (other == place and field.labels.has(other.label))
  }
}

test "a number is labeled with what it's for, and never with another use" (
  service: Service,
  count: WordCount,
  unknown: List<Label>,
  takes_custom_labels: Bool,
  version: Version,
) {
  field = Field { labels: Label.all.filter(label => not unknown.has(label)), takes_custom_labels }
  written = labels_for(described(service.words, any_service, count), field, version)
  expect not written.has(:voice)
  for other in Service.all {
    expect written.has(other.label) == (other == service and field.labels.has(other.label))
  }
}
