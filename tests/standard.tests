// Checks what the standard profiles write against RFC 2426 (3.0) and RFC 6350 (4.0). The one for
// 2.1 is that of 3.0 without nicknames.

import cardwriter { Card, Contact, Detail, Kind, Label, Profile, Version, write }
import ./helpers { lost, sample }
import ./reader { ReadField, name_of, read_card }

fn standard_card(take details: List<Detail>, version: Version) -> Card {
  write(Contact { details }, Profile.standard(version))
}

fn fields_of(card: Card, kind: Kind, version: Version) -> List<ReadField> {
  read_card(card.text).filter(field => field.name == name_of(kind, version))
}

table room(version: Version, kind: Kind) -> Int? {
  :v2_1        | :nickname                          => 0
  :v2_1 or :v3 | :anniversary                       => 0
  :v2_1 or :v3 | :display_name                      => 1
  _            | :name or :birthday or :anniversary => 1
  _            | _                                  => none
}

table types(version: Version, kind: Kind) -> Str {
  :v2_1 or :v3 | :phone                             => "pref home work voice cell fax pager video car"
  :v2_1 or :v3 | :address                           => "pref home work postal parcel"
  :v2_1 or :v3 | :email                             => "pref"
  :v2_1 or :v3 | _                                  => ""
  :v4          | :phone                             => "pref home work voice cell fax pager text video textphone"
  :v4          | :name or :birthday or :anniversary => ""
  :v4          | _                                  => "pref home work"
}

test "vCard 3.0 gets only the most preferred display name" {
  var ada = Contact.new("Lady Lovelace")
  ada.add(:display_name("Ada"), preference: 1)
  card = write(ada, Profile.standard(:v3))
  expect card.text == "BEGIN:VCARD\r\nVERSION:3.0\r\nN:;;;;\r\nFN:Ada\r\nEND:VCARD\r\n"
  expect lost(card) == [(0, :value(:outranked))]
}

test "each kind is repeated as often as its version allows, and nothing is moved to the note" {
  (version, kind) = (each(Version.all), each(Kind.all))
  offered = 20
  card = standard_card(List.filled(offered, Detail { value: sample(kind) }), version)
  kept = room(version, kind) else offered
  expect fields_of(card, kind, version).size == kept
  expect card.losses.size == offered - kept
  expect card.losses.all(loss => loss.lost is :value(_) and not loss.is_in_note)
}

test "each kind gets just the labels that its version defines, and the others are reported" {
  (version, kind) = (each(Version.all), each(Kind.all))
  for label in Label.all {
    card = standard_card([Detail { value: sample(kind), label: label.name }], version)
    is_defined = types(version, kind).words().has(label.name)
    word = if version is :v2_1 { label.name.upper_ascii() } else { "TYPE={label.name}" }
    expect card.text.contains(";{word}:") == is_defined
    expect card.losses.is_empty() == is_defined
  }
}

test "a preference is marked just where its version defines one" {
  (version, kind) = (each(Version.all), each(Kind.all))
  card = standard_card([Detail { value: sample(kind), preference: 1 }], version)
  mark = match version {
    :v2_1 => ";PREF:"
    :v3 => ";TYPE=pref:"
    :v4 => ";PREF=1:"
  }

  expect card.text.contains(mark) == types(version, kind).words().has("pref")
}
