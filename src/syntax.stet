// Spells a card as vCard 3.0 (RFC 2426) or 4.0 (RFC 6350). What goes in it is decided elsewhere.

import ./contact { Date, Kind, Name, Preference, Value }
import ./escaping { structured_value, text_value, url_value }
import ./folding { Line, fold_lines }
import ./labels { Label }

pub table Version | number: Str {
  v3              | "3.0"
  v4              | "4.0"
}

// One field of a card.
pub data Property {
  value: Value,
  labels: List<Label> = [],
  custom_label: Text? = none,
  preference: Preference? = none,
}

pub fn card_text(properties: [Property], version: Version) -> Text {
  var lines: List<Line> = ["BEGIN:VCARD", "VERSION:{version.number}"]
  for value in required_values(version) {
    if not properties.any(property => property.value.kind() == value.kind()) {
      lines.push(property_line(Property { value }, version))
    }
  }

  var groups = 0
  for property in properties {
    line = property_line(property, version)
    if property.custom_label is some(label) {
      // A custom label has a line of its own, which a shared group name ties to its field.
      groups += 1
      lines.push("item{groups}.{line}")
      lines.push("item{groups}.X-ABLabel:{text_value(label)}")
    } else {
      lines.push(line)
    }
  }

  lines.push("END:VCARD")
  fold_lines(lines)
}

// Empty values for the fields without which a card is invalid.
fn required_values(version: Version) -> List<Value> {
  match version {
    :v3 => [:display_name(""), :name(Name {})]
    :v4 => [:display_name("")]
  }
}

fn property_line(property: Property, version: Version) -> Text {
  name = property_name(property.value.kind(), version)
  "{name}{parameters(property, version)}:{value_text(property.value, version)}"
}

// None of the caller's text goes in a parameter, so nothing here needs quoting.
fn parameters(property: Property, version: Version) -> Text {
  var text = "", types = property.labels.map(label => label.name)
  if property.preference is some(preference) {
    match version {
      :v3 => types.push("pref")
      :v4 => text.add(";PREF={preference}")
    }
  }

  if not types.is_empty() { text.add(";TYPE={types.join(",")}") }
  text
}

table property_name(kind: Kind, version: Version) -> Str {
  :display_name | _   => "FN"
  :name         | _   => "N"
  :nickname     | _   => "NICKNAME"
  :organization | _   => "ORG"
  :job_title    | _   => "TITLE"
  :phone        | _   => "TEL"
  :email        | _   => "EMAIL"
  :address      | _   => "ADR"
  :url          | _   => "URL"
  :birthday     | _   => "BDAY"
  :anniversary  | :v3 => "X-ANNIVERSARY"
  :anniversary  | :v4 => "ANNIVERSARY"
  :note         | _   => "NOTE"
}

fn value_text(value: Value, version: Version) -> Text {
  match value {
    :display_name(text)
      | :nickname(text)
      | :job_title(text)
      | :phone(text)
      | :email(text)
      | :note(text) => text_value(text)
    :name(name) =>
      structured_value([name.family, name.given, name.middle, name.prefix, name.suffix])
    :organization(organization) => structured_value([organization.name] + organization.units)
    :address(address) => structured_value(address.parts())
    :url(url) => url_value(url)
    :birthday(date) | :anniversary(date) => date_value(date, version)
  }
}

fn date_value(date: Date, version: Version) -> Text {
  separator = match version {
    :v3 => "-"
    :v4 => ""
  }

  month_and_day = "{date.month.zero_pad(2)}{separator}{date.day.zero_pad(2)}"
  year = date.year else return "--{month_and_day}"
  "{year.zero_pad(4)}{separator}{month_and_day}"
}
