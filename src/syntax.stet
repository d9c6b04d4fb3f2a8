// Spells a card as vCard 2.1, 3.0 (RFC 2426) or 4.0 (RFC 6350). Its content is chosen elsewhere.

part proofs/syntax

import ./contact { Date, Kind, Name, Preference, Value }
import ./expected {
  body_fields, card_fields, digits_for, field_for, first_shown, group_name, label_field, name_for,
  parameters_for, parts_for, placeholders, types_for,
}
import ./labels/standard { Label }
import ./reading { Parameter, ReadField, read_card, read_field, read_parameters, read_value }
import ./text/cleaning { cleaned, has_unicode_break, is_printable, writable }
import ./text/escaping { read_parts, structured_value, text_value }
import ./text/escaping_2_1 { structured_value_2_1 }
import ./text/folding { fold_lines, is_well_folded, unfolded }
import ./text/lines { ContentLine, Line, split_lines }
import ./text/quoting { continues_safely, is_head, is_well_quoted, quote_lines }
import ./text/urls { url_value }

pub table Version | number: Str {
  v3              | "3.0"
  v4              | "4.0"
  v2_1            | "2.1"
}

// One field of a card.
pub data Property {
  value: Value,
  labels: List<Label> = [],
  custom_label: Text? = none,
  preference: Preference? = none,
}

pub fn card_text(properties: [Property], version: Version) -> Text {
  // A reader finds each property, and no other field, whatever their texts hold.
  claim read_card(result, version) == card_fields(properties, version)
  claim every line in split_lines(unfolded(result)) { is_printable(line) }
  claim not has_unicode_break(result) and not has_unicode_break(unfolded(result))
  claim if version is :v2_1 {
    is_well_quoted(result) and continues_safely(split_lines(result))
  } else {
    is_well_folded(result)
  }

  var lines: List<ContentLine> = [
    ContentLine { head: "BEGIN", value: "VCARD" },
    ContentLine { head: "VERSION", value: version.number },
  ]

  proof reads_plain_line("BEGIN", "VCARD", version)
  proof reads_plain_line("VERSION", version.number, version)
  proof reads_plain_line("END", "VCARD", version)
  lines.append(placeholder_lines(properties, version))
  lines.append(body_lines(properties, version))
  lines.push(ContentLine { head: "END", value: "VCARD" })
  prove spells_each_field(lines, card_fields(properties, version), version)
  match version {
    :v2_1 => quote_lines(lines)
    :v3 | :v4 => fold_lines(lines.map(line => Line("{line.head}:{line.value}")))
  }
}

// Lines for the missing fields without which a card is invalid.
fn placeholder_lines(properties: [Property], version: Version) -> List<ContentLine> {
  claim spells_each_field(result, placeholders(properties, version), version)

  var lines = List<ContentLine>()
  if not properties.any(property => property.value.kind() == :display_name) {
    lines.push(property_line(Property { value: :display_name("") }, version))
  }

  if version is :v2_1 | :v3 and not properties.any(property => property.value.kind() == :name) {
    // A recipient of 2.1 lists people by this field, so there it mustn't be empty.
    given = if version is :v2_1 { first_display_name(properties) } else { "" }
    lines.push(property_line(Property { value: :name(Name { given }) }, version))
  }

  lines
}

// The text of a card's first FN, which is empty if no property gives it one.
fn first_display_name(properties: [Property]) -> Text {
  claim cleaned(result) == first_shown(properties)

  for property in properties {
    if property.value is :display_name(text) { return text }
  }

  ""
}

fn body_lines(properties: [Property], version: Version) -> List<ContentLine> {
  claim spells_each_field(result, body_fields(properties, version), version)

  var lines = List<ContentLine>(), groups = 0
  for at, property in properties {
    // The lines so far read back as the properties so far, and each group has its own number.
    invariant spells_each_field(lines, body_fields(properties[..at], version), version)
    invariant groups == properties[..at].count(done => done.custom_label is not none)

    line = property_line(property, version)
    if property.custom_label is some(label) {
      // A custom label has a line of its own, which a shared group name ties to its field.
      groups += 1
      spec group = group_name(groups)
      value = single_value(label, version)
      proof reads_line(label_field(label, group), [], value, version)
      lines.push(ContentLine { ..line, head: "item{groups}.{line.head}" })
      lines.push(ContentLine { head: "item{groups}.X-ABLabel", value })
    } else {
      lines.push(line)
    }
  }

  lines
}

fn property_line(property: Property, version: Version) -> ContentLine {
  // It reads back, both by itself and after a group's name.
  claim spells_field(result.head, result.value, field_for(property, version, []), version)
  claim every number: Int {
    spells_field(
      group_name(number) + ['.'] + result.head.bytes,
      result.value,
      field_for(property, version, group_name(number)),
      version,
    )
  }

  name = property_name(property.value.kind(), version)
  middle = parameters(property, version)
  value = value_text(property.value, version)
  proof reads_line(field_for(property, version, []), middle, value, version)
  line = ContentLine { head: "{name}{middle}", value }
  prove every number: Int {
    spells_field(
      group_name(number) + ['.'] + line.head.bytes,
      line.value,
      field_for(property, version, group_name(number)),
      version,
    )
  } by {
    reads_line(field_for(property, version, group_name(number)), middle, line.value, version)
  }

  line
}

// None of the caller's text goes in a parameter, so nothing here needs quoting.
fn parameters(property: Property, version: Version) -> Text {
  claim spells_parameters(result, parameters_for(property, version), version)

  var text = "", types = property.labels.map(label => label.name)
  if property.preference is some(preference) {
    match version {
      :v2_1 | :v3 => types.push("pref")
      :v4 => text.add(";PREF={preference}")
    }

    proof adds_parameter([], [], "PREF", [signed_decimal(preference)])
  }

  prove every label in property.labels { is_word(label.name) } by { label_is_word(label) }
  prove types.map(name => name.bytes) == types_for(property, version)
  if version is :v2_1 {
    for at, name in types {
      invariant spells_words(text, types[..at].map(done => done.bytes))

      word = name.upper_ascii()
      proof adds_word(text, types[..at].map(done => done.bytes), name, word)
      text.add(";{word}")
    }
  } else if not types.is_empty() {
    spec all = parameters_for(property, version)
    proof adds_parameter(text, all[..all.size - 1], "TYPE", types_for(property, version))
    text.add(";TYPE={types.join(",")}")
  }

  text
}

table property_name(kind: Kind, version: Version) -> Str {
  :display_name | _            => "FN"
  :name         | _            => "N"
  :nickname     | :v2_1        => "X-NICKNAME"
  :nickname     | :v3 or :v4   => "NICKNAME"
  :organization | _            => "ORG"
  :job_title    | _            => "TITLE"
  :phone        | _            => "TEL"
  :email        | _            => "EMAIL"
  :address      | _            => "ADR"
  :url          | _            => "URL"
  :birthday     | _            => "BDAY"
  :anniversary  | :v2_1 or :v3 => "X-ANNIVERSARY"
  :anniversary  | :v4          => "ANNIVERSARY"
  :note         | _            => "NOTE"
}

fn value_text(value: Value, version: Version) -> Text {
  claim version is :v2_1 or is_printable(result)
  claim read_value(name_for(value.kind(), version), result, version) == parts_for(value, version)

  match value {
    :display_name(text)
      | :nickname(text)
      | :job_title(text)
      | :phone(text)
      | :email(text)
      | :note(text) => single_value(text, version)
    :name(name) =>
      value_of_parts([name.family, name.given, name.middle, name.prefix, name.suffix], version)
    :organization(organization) => value_of_parts([organization.name] + organization.units, version)
    :address(address) => value_of_parts(address.parts(), version)
    :url(url) => url_value(url)
    :birthday(date) | :anniversary(date) => date_value(date, version)
  }
}

// vCard 2.1 has no escapes in a value that has no parts.
fn single_value(text: Str, version: Version) -> Text {
  if version is :v2_1 { writable(text) } else { text_value(text) }
}

fn value_of_parts(parts: [Text], version: Version) -> Text {
  if version is :v2_1 { structured_value_2_1(parts) } else { structured_value(parts) }
}

fn date_value(date: Date, version: Version) -> Text {
  claim needs_no_escapes(result) and result.bytes == digits_for(date, version)
  claim read_parts(result) == [digits_for(date, version)] by { reads_unescaped_value(result) }

  separator = match version {
    :v3 => "-"
    :v2_1 | :v4 => ""
  }

  month_and_day = "{date.month.zero_pad(2)}{separator}{date.day.zero_pad(2)}"
  year = date.year else return "--{month_and_day}"
  "{year.zero_pad(4)}{separator}{month_and_day}"
}
