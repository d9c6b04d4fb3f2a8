// A shared line takes both calls and something silent, such as faxes.

import cardwriter { Field, Label, Lost, Profile, Version, write }
import ../helpers { ada_with_phones, body, lost, taking }
import ./wording { Service, WordCount, described, labels_for }

// The one line and the losses of a phone with this label.
fn outcome(label: Str, recipient: Profile) -> (Text, List<(Int, Lost)>) {
  card = write(ada_with_phones([label]), recipient)
  [line] = body(card) else panic("a phone has one line")
  (line, lost(card))
}

fn in_standard_card(label: Str) -> (Text, List<(Int, Lost)>) {
  outcome(label, Profile.standard(:v4))
}

test in_standard_card {
  "Phone/fax"       => ("TEL;TYPE=voice,fax:111", [(1, :label([:voice, :fax]))])
  "Fax/telephone"   => ("TEL;TYPE=fax,voice:111", [(1, :label([:fax, :voice]))])
  "Work phone/fax"  => ("TEL;TYPE=work,voice,fax:111", [(1, :label([:work, :voice, :fax]))])
  "Phone/SMS"       => ("TEL;TYPE=voice,text:111", [(1, :label([:voice, :text]))])
  "Fax phone"       => ("TEL;TYPE=fax:111", [(1, :label([:fax]))])
  "Phone, fax"      => ("TEL;TYPE=fax:111", [(1, :label([:fax]))])
  "Work/home phone" => ("TEL;TYPE=work,home:111", [(1, :label([:work, :home]))])
  "Work/fax"        => ("TEL;TYPE=work,fax:111", [])
}

fn without_voice(label: Str) -> (Text, List<(Int, Lost)>) {
  outcome(label, taking(:phone, Field { labels: [:work, :fax] }, :v2_1))
}

test without_voice {
  "Phone/fax"      => ("TEL:111", [(1, :label([]))])
  "Voice fax"      => ("TEL:111", [(1, :label([]))])
  "Mobile/fax"     => ("TEL:111", [(1, :label([]))])
  "Work phone/fax" => ("TEL;WORK:111", [(1, :label([:work]))])
  "Mobile fax"     => ("TEL;FAX:111", [(1, :label([:fax]))])
}

test "a shared line that's left with no label falls back to `other`" {
  recipient = taking(:phone, Field { labels: [:work, :fax, :other] }, :v2_1)
  expect outcome("Phone/fax", recipient) == ("TEL;OTHER:111", [(1, :label([:other]))])
}

test "a shared line takes calls beside its custom label too" {
  recipient = taking(:phone, Field { labels: [:voice, :fax], takes_custom_labels: true })
  card = write(ada_with_phones(["Phone/fax"]), recipient)
  expect body(card) == ["item1.TEL;TYPE=voice,fax:111", "item1.X-ABLabel:Phone/fax"]
  expect card.losses.is_empty()
}

test "a label's entry alone says whether it's shared" {
  var recipient = taking(:phone, Field { labels: [:work, :fax] })
  recipient.broader_labels["Tel/fax"] = [:work, :voice, :fax]
  recipient.broader_labels["Phone/fax"] = [:cell, :fax]
  expect outcome("Tel/fax", recipient) == ("TEL;TYPE=work:111", [(1, :label([:work]))])
  expect outcome("Phone/fax", recipient) == ("TEL;TYPE=fax:111", [(1, :label([:fax]))])
}

test "an entry for a shared line applies even if the recipient knows all of its words" {
  ada = ada_with_phones(["Work/fax", "Home"])
  var recipient = Profile.standard(:v4)
  recipient.broader_labels["Work/fax"] = [:work, :voice, :fax]
  recipient.broader_labels["Home"] = [:work]
  card = write(ada, recipient)
  expect body(card) == ["TEL;TYPE=work,voice,fax:111", "TEL;TYPE=home:222"]
  expect lost(card) == [(1, :label([:work, :voice, :fax]))]

  recipient.fields[:phone] = Field { labels: [:home, :work, :fax] }
  plainer = write(ada, recipient)
  expect body(plainer) == ["TEL;TYPE=work:111", "TEL;TYPE=home:222"]
  expect lost(plainer) == [(1, :label([:work]))]
}

test "a label that such an entry replaces is kept as a custom one" {
  var recipient = taking(:phone, Field { labels: [:voice, :fax], takes_custom_labels: true })
  recipient.broader_labels["Fax"] = [:voice, :fax]
  card = write(ada_with_phones(["FAX"]), recipient)
  expect body(card) == ["item1.TEL;TYPE=voice,fax:111", "item1.X-ABLabel:FAX"]
  expect card.losses.is_empty()
}

fn with_entry(label: Str, take entry: List<Label>) -> (Text, List<(Int, Lost)>) {
  var recipient = Profile.standard(:v4)
  recipient.broader_labels[label] = entry
  outcome(label, recipient)
}

// Only the first of these is an entry for a shared line whose words alone would hide its calls.
test with_entry {
  "Pager", [:voice, :text]     => ("TEL;TYPE=voice,text:111", [(1, :label([:voice, :text]))])
  "Mobile fax", [:voice, :fax] => ("TEL;TYPE=cell,fax:111", [])
  "Work", [:voice, :fax]       => ("TEL;TYPE=work:111", [])
  "Fax", [:voice]              => ("TEL;TYPE=fax:111", [])
  "Fax", [:cell, :fax]         => ("TEL;TYPE=fax:111", [])
}

// By itself, each of these words says that a number takes calls.
const for_calls =
  "Phone telephone voice landline mobile cell cellular smartphone Android iPhone car"

// These say nothing of what a number is for.
const any_use = "Work home office private main direct line number 2"

test "a shared line is labeled for calls, or else isn't labeled for its other use" (
  service: Service,
  count: WordCount,
  has_calls_first: Bool,
  field: Field,
  version: Version,
) {
  calls = described(for_calls, any_use, count)
  silent = described(service.words, any_use, count)
  typed = if has_calls_first { "{calls}/{silent}" } else { "{silent} / {calls}" }
  written = labels_for(typed, field, version)
  can_be_called = written.any(label => label is :voice | :cell | :car | :iphone)
  if field.labels.has(:voice) { expect can_be_called }
  expect written.has(service.label) == (can_be_called and field.labels.has(service.label))
}
