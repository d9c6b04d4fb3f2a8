// The fields that a reader should find in a card, by its version's standard. Only claims use this.
// It repeats facts from syntax.stet on purpose, so that a slip there can't change both.

import ./contact { Date, Kind, Value }
import ./reading { Parameter, ReadField }
import ./syntax { Property, Version }
import ./text/cleaning { cleaned }
import ./text/urls { percent_encoded }

pub spec fn card_fields(properties: [Property], version: Version) -> [ReadField] {
  opening_fields(version)
    + placeholders(properties, version)
    + body_fields(properties, version)
    + [ReadField { name: "END", parts: ["VCARD"] }]
}

pub spec fn opening_fields(version: Version) -> [ReadField] {
  number: [u8] = match version {
    :v2_1 => "2.1"
    :v3 => "3.0"
    :v4 => "4.0"
  }

  [ReadField { name: "BEGIN", parts: ["VCARD"] }, ReadField { name: "VERSION", parts: [number] }]
}

// The fields that stand in for required ones. They're empty, apart from the N of 2.1.
pub spec fn placeholders(properties: [Property], version: Version) -> [ReadField] {
  display_name = ReadField { name: "FN", parts: [""] }
  name = name_field(if version is :v2_1 { first_shown(properties) } else { "" })
  (if count_kind(properties, :display_name) == 0 { [display_name] } else { [] })
    + if version is not :v4 and count_kind(properties, :name) == 0 { [name] } else { [] }
}

pub spec fn name_field(given: [u8]) -> ReadField {
  ReadField { name: "N", parts: ["", given, "", "", ""] }
}

// What a reader finds in the first FN.
pub spec fn first_shown(properties: [Property]) -> [u8] {
  first = properties.first_where(property => property.value is :display_name(_)) else return ""
  if first.value is :display_name(text) { cleaned(text) } else { "" }
}

pub spec fn count_kind(properties: [Property], kind: Kind) -> Int {
  properties.count(property => property.value.kind() == kind)
}

// A field for each property, and after it one for any custom label, in a group of their own.
pub spec fn body_fields(properties: [Property], version: Version) -> [ReadField] {
  last = properties.last() else return []
  front = body_fields(properties[..properties.size - 1], version)
  label = last.custom_label else return front + [field_for(last, version, [])]
  group = group_name(properties.count(property => property.custom_label is not none))
  front + [field_for(last, version, group), label_field(label, group)]
}

pub spec fn group_name(number: Int) -> [u8] { "item".bytes + signed_decimal(number) }

pub spec fn label_field(label: [u8], group: [u8]) -> ReadField {
  ReadField { group, name: "X-ABLabel", parts: [cleaned(label)] }
}

pub spec fn field_for(property: Property, version: Version, group: [u8]) -> ReadField {
  ReadField {
    group,
    name: name_for(property.value.kind(), version),
    parameters: parameters_for(property, version),
    parts: parts_for(property.value, version),
  }
}

pub spec fn name_for(kind: Kind, version: Version) -> [u8] {
  match kind {
    :display_name => "FN"
    :name => "N"
    :nickname => if version is :v2_1 { "X-NICKNAME" } else { "NICKNAME" }
    :organization => "ORG"
    :job_title => "TITLE"
    :phone => "TEL"
    :email => "EMAIL"
    :address => "ADR"
    :url => "URL"
    :birthday => "BDAY"
    :anniversary => if version is :v4 { "ANNIVERSARY" } else { "X-ANNIVERSARY" }
    :note => "NOTE"
  }
}

pub spec fn parameters_for(property: Property, version: Version) -> [Parameter] {
  types = types_for(property, version)
  typed: [Parameter] = if types.is_empty() {
    []
  } else {
    [Parameter { name: "TYPE", values: types }]
  }

  if version is :v4 and property.preference is some(preference) {
    [Parameter { name: "PREF", values: [signed_decimal(preference)] }] + typed
  } else {
    typed
  }
}

pub spec fn types_for(property: Property, version: Version) -> [[u8]] {
  names = property.labels.map(label => label.name.bytes)
  if version is not :v4 and property.preference is not none {
    names + ["pref".bytes]
  } else {
    names
  }
}

pub spec fn parts_for(value: Value, version: Version) -> [[u8]] {
  match value {
    :display_name(text) | :nickname(text) | :job_title(text) | :note(text) => [cleaned(text)]
    :phone(text) | :email(text) => [cleaned(text)]
    :name(name) => all_cleaned([name.family, name.given, name.middle, name.prefix, name.suffix])
    :organization(organization) => [cleaned(organization.name)] + all_cleaned(organization.units)
    :address(at) => all_cleaned([
      at.po_box,
      at.apartment,
      at.street,
      at.city,
      at.region,
      at.postal_code,
      at.country,
    ])
    :url(url) => [percent_encoded(cleaned(url))]
    :birthday(date) | :anniversary(date) => [digits_for(date, version)]
  }
}

spec fn all_cleaned(texts: [Text]) -> [[u8]] { texts.map(text => cleaned(text)) }

pub spec fn digits_for(date: Date, version: Version) -> [u8] {
  (month, day) = (zero_padded(date.month, 2), zero_padded(date.day, 2))
  match (date.year, version) {
    (some(year), :v3) => zero_padded(year, 4) + "-" + month + "-" + day
    (some(year), :v2_1 | :v4) => zero_padded(year, 4) + month + day
    (none, :v3) => "--".bytes + month + "-" + day
    (none, :v2_1 | :v4) => "--".bytes + month + day
  }
}
