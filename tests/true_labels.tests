// Builds a label from words that are all true of a known number, and checks that the card says
// nothing false of it. The words are sorted by what they mean in English, and not by the code.

import cardwriter { Field, Label, Version, write }
import sim
import ./helpers { ada_with_phones, taking }
import ./reader { read_card }

// Each of these words says where a number is.
table Place | label: Label | words: Str {
  home      | :home        | "Home house apartment flat cottage residence"
  work      | :work        | "Work office business company desk job"
}

// These may be said of a number in either place.
const anywhere = "Private personal direct second summer line phone 2 main mobile landline fax sms"

// Each of these words says that a number isn't for spoken calls.
table Service | label: Label | words: Str {
  fax         | :fax         | "Fax"
  pager       | :pager       | "Pager beeper"
  text        | :text        | "Text SMS"
  textphone   | :textphone   | "Textphone TTY"
}

// These may be said of a number whatever it's for.
const any_service = "Landline mobile cell cellular cellphone smartphone Android iPhone car work 2"

// By itself, each of these words says that a number takes calls.
const for_calls =
  "Phone telephone voice landline mobile cell cellular smartphone Android iPhone car"

// These say nothing of what a number is for.
const any_use = "Work home office private main direct line number 2"

type WordCount = Int where 0 <= it <= 3

test "a number is labeled with the place that it's in, and never with the other" (
  place: Place,
  count: WordCount,
  unknown: List<Label>,
  takes_custom_labels: Bool,
  version: Version,
) {
  field = Field { labels: Label.all.filter(label => not unknown.has(label)), takes_custom_labels }
  written = labels_for(described(place.words, anywhere, count), field, version)
  for other in Place.all {
    expect written.has(other.label) == (other == place and field.labels.has(other.label))
  }
}

test "a number is labeled with what it's for, and never with another use" (
  service: Service,
  count: WordCount,
  unknown: List<Label>,
  takes_custom_labels: Bool,
  version: Version,
) {
  field = Field { labels: Label.all.filter(label => not unknown.has(label)), takes_custom_labels }
  written = labels_for(described(service.words, any_service, count), field, version)
  expect not written.has(:voice)
  for other in Service.all {
    expect written.has(other.label) == (other == service and field.labels.has(other.label))
  }
}

test "a shared line is labeled for calls, or else isn't labeled for its other use" (
  service: Service,
  count: WordCount,
  has_calls_first: Bool,
  field: Field,
  version: Version,
) {
  calls = described(for_calls, any_use, count)
  silent = described(service.words, any_use, count)
  typed = if has_calls_first { "{calls}/{silent}" } else { "{silent} / {calls}" }
  written = labels_for(typed, field, version)
  can_be_called = written.any(label => label is :voice | :cell | :car | :iphone)
  if field.labels.has(:voice) { expect can_be_called }
  expect written.has(service.label) == (can_be_called and field.labels.has(service.label))
}

// One of the telling words and some of the others, in any order.
fn described(telling: Str, others: Str, count: WordCount) -> Text {
  var words = List.filled_by(count, _ => sim.one_of(others.words().list()))
  words.insert(Sim.below(count + 1), sim.one_of(telling.words().list()))
  words.join(sim.one_of([" ", ", ", " - ", " (", "_"]))
}

fn labels_for(typed: Str, field: Field, version: Version) -> List<Label> {
  card = write(ada_with_phones([typed]), taking(:phone, field, version))
  phone = read_card(card.text).first_where(read => read.name == "TEL") else panic("it has no phone")
  expect not phone.types().has("pref")
  phone.labels()
}
