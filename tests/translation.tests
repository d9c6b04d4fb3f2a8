// A slow model of vCard 2.1. It reads the 3.0 card for the same recipient, and spells each field
// again by the rules in README.md and NOTES.md. The 2.1 card has to be exactly that text, with the
// same losses.

import cardwriter {
  Address, Contact, Field, Kind, Label, Name, Organization, Preference, Profile, Value, write,
}
import codec
import ./reader { ReadField, read_card }

// Characters that some rule treats specially, and runs that bring them near the end of a line.
table Piece     | text: Str {
  letter        | "x"
  run           | "xxxxxxxxxxxxx"
  long_run      | "xxxxxxxxxxxxxxxxxxxxxxxxxxxxxxx"
  space         | " "
  tab           | "\t"
  equals        | "="
  separators    | ":;,"
  backslash     | `\`
  looks_encoded | "=0D=0A"
  end_of_card   | "\r\nEND:VCARD\r"
  unicode_break | "\u{2028}"
  control       | "\u{0}"
  two_bytes     | "é"
  three_bytes   | "語"
  four_bytes    | "🦊"
}

type Shape = display_name | name | nickname | organization | phone | address | url | note

test "awkward values and labels are spelled as the model says" (
  samples: List<(Shape, List<Piece>, List<Piece>, Preference?)>,
  usual: Field,
  takes_names: Bool,
  moves_to_note: Bool,
) {
  var contact = Contact { details: [] }, recipient = Profile { version: :v2_1, moves_to_note }
  for kind in Kind.all {
    if takes_names or kind is not :name { recipient.fields[kind] = usual }
  }

  for (shape, first, second, preference) in samples {
    (text, other) = (text_of(first), text_of(second))
    contact.add(value_of(shape, text, other), other, preference)
  }

  check_translation(contact, recipient)
}

test "any contact is spelled as the model says, for any recipient" (
  contact: Contact,
  recipient: Profile,
) {
  check_translation(contact, recipient)
}

test "each piece is spelled as the model says at every place in a line" {
  (piece, shape) = (each(Piece.all), each(Shape.organization, Shape.note))
  for offset in 0..=110 {
    var ada = Contact.new("Ada")
    ada.add(value_of(shape, "{"x".repeat(offset)}{piece.text}", piece.text))
    check_translation(ada, Profile.standard(:v2_1))
  }
}

test "a value is spelled as the model says after any number of labels" {
  (text, takes_custom_labels) = (each("1", "111 222", "🦊"), each(false, true))
  for count in 0..=Label.all.size {
    var ada = Contact.new("Ada"), recipient = Profile { version: :v2_1 }
    recipient.fields[:phone] = Field { labels: copy Label.all[..], takes_custom_labels }
    recipient.broader_labels["Boat"] = copy Label.all[..count]
    ada.add(:phone(text), "Boat")
    ada.add(:phone(text), Label.all[..count].map(label => label.name).join(" "))
    check_translation(ada, recipient)
  }
}

fn text_of(pieces: [Piece]) -> Text { pieces.map(piece => piece.text).join("") }

fn value_of(shape: Shape, text: Str, other: Str) -> Value {
  match shape {
    :display_name => :display_name(text)
    :name => :name(Name { family: text, suffix: other })
    :nickname => :nickname(text)
    :organization => :organization(Organization { name: text, units: [other] })
    :phone => :phone(text)
    :address => :address(Address { street: text, country: other })
    :url => :url(text)
    :note => :note(text)
  }
}

fn check_translation(contact: Contact, recipient: Profile) {
  newer = write(contact, Profile { ..recipient, version: :v3 })
  older = write(contact, Profile { ..recipient, version: :v2_1 })
  expect older.losses == newer.losses

  newer_fields = read_card(newer.text)
  fields = newer_fields.map(field => translated(field, newer_fields))
  expect read_card(older.text) == fields

  var lines: List<Text> = ["BEGIN:VCARD", "VERSION:2.1"]
  for field in fields {
    group = if field.group is some(name) { "{name}." } else { "" }
    words = if field.parameters.get("TYPE") is some(types) {
      ";{types.replace(",", ";")}"
    } else {
      ""
    }

    lines.append(laid_out("{group}{field.name}{words.upper_ascii()}", value_text(field)))
    if field.custom_label is some(label) { lines.append(laid_out("{group}X-ABLabel", label)) }
  }

  expect older.text.split_text("\r\n").map(line => copy line) == lines + ["END:VCARD", ""]
}

// What a reader should find in 2.1, in place of a field of the 3.0 card.
fn translated(field: ReadField, card: [ReadField]) -> ReadField {
  match field.name {
    "NICKNAME" => ReadField { ..field, name: "X-NICKNAME" }
    "BDAY" | "X-ANNIVERSARY" => {
      date = field.parts[0]
      ReadField { ..field, parts: ["{date[..2]}{date[2..].replace("-", "")}"] }
    }
    "N" if field.parts.all(part => part.is_empty()) => {
      shown = card.first_where(other => other.name == "FN") else panic("a card has an FN")
      ReadField { ..field, parts: ["", shown.parts[0], "", "", ""] }
    }
    else => field
  }
}

fn value_text(field: ReadField) -> Text {
  if field.name is not "N" | "ORG" | "ADR" { return field.parts[0] }
  field.parts
    .map(part => part.char_list().map(c => if c is ';' | '\\' { "\\{c}" } else { "{c}" }).join(""))
    .join(";")
}

fn laid_out(head: Str, value: Str) -> List<Text> {
  plain = "{head}:{value}"
  if value.char_list().all(c => ' ' <= c <= '~') and not plain.ends_with("=") and plain.size <= 75 {
    return [plain]
  }

  var rest = value.split('\n').list().join("\r\n").char_list().map(c => encoded(c))
  var lines = List<Text>(), start = "{head};CHARSET=UTF-8;ENCODING=QUOTED-PRINTABLE:"
  loop {
    var count = 0
    while count < rest.size and "{start}{rest[..count + 1].join("")}".size <= 74 { count += 1 }
    if count == rest.size { return lines + ["{start}{rest.join("")}"] }
    lines.push("{start}{rest[..count].join("")}=")
    rest.remove_range(0, count)
    start = ""
  }
}

fn encoded(c: Char) -> Text {
  if '!' <= c <= '~' and c != '=' and c != ':' { return "{c}" }
  "{c}".bytes.map(byte => "={codec.hex([byte]).upper_ascii()}").join("")
}
