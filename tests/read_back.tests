// Writes generated contacts, reads the cards back, and compares them with model.tests.

import cardwriter {
  Card, Contact, Detail, Field, Kind, Loss, MaxValues, Name, Organization, Preference, Profile,
  Value, Version, write,
}
import ./model {
  cleaned, has_control, in_written_order, is_blank, is_separator, parts_of, stand_in_name,
  survivors,
}
import ./reader { ReadField, name_of, read_card }

table Wording | words: Str {
  empty       | ""
  work        | "Work"
  work_fax    | "work fax"
  iphone      | "iPhone"
  boat        | "Boat"
  hostile     | "x\\;,:\"\r\nEND:VCARD\r \u{0}\\"
  breaks      | "\u{2029}a\u{2028}TEL:666\r\u{85}\nÅ…\r\u{b}b\u{c}\n\u{2028}"
  invisible   | "\u{202a} \u{200b}\u{2060}\u{2069}\u{feff}"
  pasted      | "\u{202a}555 0100\u{202c}"
  long        | "語🦊é, 語🦊é; 語🦊é\n語🦊é 語🦊é 語🦊é 語🦊é 語🦊é 語🦊é 語🦊é 語🦊é 語🦊é 語🦊é 語🦊é 語🦊é"
}

// Most samples are of a few kinds, so that values often compete for a field.
type Sample =
  | display_name(Wording)
  | name(Wording, Wording)
  | organization(Wording, Wording)
  | phone(Wording)
  | note(Wording)
  | url(Wording)
  | anything(Value)

test "every detail is read back or reported" (
  samples: List<(Sample, Wording, Preference?)>,
  settings: Profile,
  usual: Field,
  unsupported: List<Kind>,
) {
  var recipient = copy settings, contact = Contact { details: [] }
  for kind in Kind.all {
    if not unsupported.has(kind) and not recipient.fields.has(kind) {
      recipient.fields[kind] = usual
    }
  }

  for (sample, label, preference) in samples {
    value: Value = match sample {
      :display_name(wording) => :display_name(wording.words)
      :name(given, family) => :name(Name { given: given.words, family: family.words })
      :organization(name, unit) =>
        :organization(Organization { name: name.words, units: [unit.words] })
      :phone(wording) => :phone(wording.words)
      :note(wording) => :note(wording.words)
      :url(wording) => :url(wording.words)
      :anything(any_value) => any_value
    }

    contact.add(value, label.words, preference)
  }

  check_card(contact, recipient)
}

test "any contact is read back or reported, for any recipient" (
  contact: Contact,
  recipient: Profile,
) {
  check_card(contact, recipient)
}

table Dialing | label: Str {
  unlabeled   | ""
  mobile      | "Mobile"
  fax         | "Fax"
  work_fax    | "Office fax 2"
  punctuated  | "\u{200e}Work – fax:"
  shared      | "Phone/fax"
  spoken      | "Voice fax"
  telefax     | "Telefax"
  shouted     | "TELEFAX"
}

// There are so few of these that numbers often tie, and room is often short.
type Few = Int where 1 <= it <= 3

test "faxes and other numbers are read back or reported" (
  numbers: List<(Dialing, Few?)>,
  listed: List<(Dialing, Bool, Bool)>,
  room: Few?,
  field: Field,
  settings: Profile,
) {
  var recipient = copy settings, contact = Contact.new("Ada")
  recipient.fields[:phone] = Field { ..field, max_values: room.map(count => MaxValues(count)) }
  for (dialing, takes_faxes, takes_calls) in listed {
    edit labels = recipient.broader_labels.get_or_insert(dialing.label, [])
    if takes_faxes { labels.push(:fax) }
    if takes_calls { labels.push(:voice) }
  }

  for at, (dialing, preference) in numbers {
    contact.add(:phone("{at}"), dialing.label, preference.map(number => Preference(number)))
  }

  check_card(contact, recipient)
}

fn check_card(contact: Contact, recipient: Profile) {
  card = write(contact, recipient)
  details = contact.details
  kept = Kind.all.flat_map(kind => in_written_order(details, kind, recipient))
  kept_kinds = kept.map(position => details[position].value.kind())
  moved = card.losses.filter(loss => loss.is_in_note)

  var fields = read_card(card.text).filter(field => not field.parts.all(part => part.is_empty()))
  if recipient.version is :v2_1 and not kept_kinds.has(:name) { remove_made_up_name(edit fields) }
  remove_stand_in_name(edit fields, details)

  // That leaves a field for each kept detail, and perhaps a new note for the moved ones.
  expect fields.size == kept.size + Int(not moved.is_empty() and not kept_kinds.has(:note))
  check_losses(card, details, kept)
  check_note(fields, moved, recipient.version)

  for at, position in kept {
    (detail, field, kind) = (details[position], fields[at], kept_kinds[at])
    losses = losses_at(position, card)
    support = recipient.fields.get(kind) else Field {}
    expect field.name == name_of(kind, recipient.version)

    holds_moved = not moved.is_empty() and at == kept_kinds.find(:note)
    check_value(detail, field, losses, holds_moved, recipient.version)
    if not support.takes_parts { check_one_part(field) }
    check_label(detail, field, losses, support)

    is_favorite = survivors(details, kind, recipient)[0] == position
    can_mark = support.takes_preference and (recipient.version is :v4 or is_favorite)
    check_mark(field, if can_mark { detail.preference } else { none }, recipient.version)
    check_lost_preference(detail, field, losses, fields)
  }
}

// Where 3.0 has an empty N, 2.1 has one with the text of the first FN.
fn remove_made_up_name(edit fields: List<ReadField>) {
  shown = fields.first_where(field => field.name == "FN") else return
  parts: List<Text> = ["", shown.parts[0], "", "", ""]
  expect fields.remove(0) == ReadField { group: none, name: "N", parameters: Map(), parts }
}

// A contact with no display name starts with the name that stands in for one.
fn remove_stand_in_name(edit fields: List<ReadField>, details: [Detail]) {
  name = stand_in_name(details) else return
  expect fields.remove(0) == ReadField { group: none, name: "FN", parameters: Map(), parts: [name] }
}

fn losses_at(position: Int, card: Card) -> List<Loss> {
  card.losses.filter(loss => loss.position == position)
}

// The losses are in order, and report each detail that the model leaves out, and no other.
fn check_losses(card: Card, details: [Detail], kept: [Int]) {
  expect card.losses.map(loss => loss.position).is_sorted()
  for position, detail in details {
    losses = losses_at(position, card)
    expect losses.count(loss => loss.lost is :value(_)) == if kept.has(position) { 0 } else { 1 }
    check_small_losses(detail, losses, kept.has(position))
  }
}

// No loss is listed twice, and removed characters are reported just if the text is in the card.
fn check_small_losses(detail: Detail, losses: [Loss], has_field: Bool) {
  expect losses.all(loss => losses.count(other => other == loss) == 1)
  expect has_field or losses.all(loss => loss.lost is :value(_) | :control_characters)
  is_in_card = has_field or losses.any(loss => loss.is_in_note)
  expect losses.any(loss => loss.lost is :control_characters)
    == (is_in_card and has_control(detail))
}

// The first note has the label and every part of each moved detail.
fn check_note(fields: [ReadField], moved: [Loss], version: Version) {
  for loss in moved {
    note = fields.first_where(field => field.name == "NOTE") else panic("the card has no note")
    var texts = [cleaned(loss.detail.label)] + parts_of(loss.detail.value, version)
    if loss.detail.value is :birthday(date) | :anniversary(date) { texts[1] = "{date}" }
    expect texts.all(text => is_blank(text) or note.parts[0].contains(text))
  }
}

// A value is read back as it was given, apart from moved details and what its losses say.
fn check_value(
  detail: Detail,
  field: ReadField,
  losses: [Loss],
  holds_moved: Bool,
  version: Version,
) {
  expected = parts_of(detail.value, version)
  if holds_moved {
    expect field.parts[0].starts_with("{expected[0]}\n\n")
  } else if losses.any(loss => loss.lost is :parts) {
    // Joining has to change something, though that may be a part with only control characters.
    expect field.parts != expected or has_control(detail)
    expect expected.all(part => is_blank(part) or field.parts.join("").contains(part))
  } else if losses.any(loss => loss.lost is :url_spelling) {
    expect field.parts != expected
    expect field.parts == [expected[0].replace("\n", "%0A").replace(`\`, "%5C")]
  } else {
    expect field.parts == expected
  }
}

// A recipient that takes no parts reads only the given name, the street or the first part.
fn check_one_part(field: ReadField) {
  read_at = if field.name == "N" { 1 } else if field.name == "ADR" { 2 } else { 0 }
  for at, part in field.parts { expect at == read_at or part.is_empty() }
}

fn check_label(detail: Detail, field: ReadField, losses: [Loss], support: Field) {
  labels = field.labels()
  expect labels.all(label => support.labels.has(label))
  if support.takes_custom_labels { expect losses.all(loss => loss.lost is not :label(_)) }

  typed = cleaned(detail.label)
  if is_blank(typed) {
    expect labels.is_empty() and field.custom_label is none
    expect losses.all(loss => loss.lost is not :label(_))
  } else if field.custom_label is some(custom) {
    expect support.takes_custom_labels and custom == typed
  } else if not losses.any(loss => loss.lost == :label(labels)) {
    // The types have to account for every word of the label.
    var rest = typed.lower_ascii().replace("mobile", "cell").replace("cellular", "cell")
    for label in labels.sorted_by(label => -label.name.size) {
      expect rest.contains(label.name)
      rest = rest.replace(label.name, "")
    }

    expect rest.char_list().all(c => is_separator(c) or c == '/')
  }
}

fn check_mark(field: ReadField, preference: Preference?, version: Version) {
  expect field.types().has("pref") == (version is not :v4 and preference is not none)
  if version is :v4 and preference is some(number) {
    expect field.parameters.get("PREF") == "{number}"
  } else {
    expect not field.parameters.has("PREF")
  }
}

// A preference that isn't marked is reported, unless its value is the only one of its kind.
fn check_lost_preference(detail: Detail, field: ReadField, losses: [Loss], fields: [ReadField]) {
  is_marked = field.types().has("pref") or field.parameters.has("PREF")
  has_rivals = fields.count(other => other.name == field.name) > 1
  expect losses.any(loss => loss.lost is :preference)
    == (detail.preference is not none and has_rivals and not is_marked)
}
