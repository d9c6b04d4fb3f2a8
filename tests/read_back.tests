// Writes generated contacts, reads the cards back, and compares them with a slow model.

import cardwriter {
  Contact, Detail, Field, Kind, Loss, MaxValues, Name, Organization, Preference, Profile, Value,
  Version, write,
}
import unicode
import ./characters { invisible_characters, separating_punctuation }
import ./reader { ReadField, name_of, read_card }

table Wording | words: Str {
  empty       | ""
  work        | "Work"
  work_fax    | "work fax"
  iphone      | "iPhone"
  boat        | "Boat"
  hostile     | "x\\;,:\"\r\nEND:VCARD\r \u{0}\\"
  breaks      | "\u{2029}a\u{2028}TEL:666\r\u{85}\nÅ…\r\u{b}b\u{c}\n\u{2028}"
  invisible   | "\u{202a} \u{200b}\u{2060}\u{2069}\u{feff}"
  pasted      | "\u{202a}555 0100\u{202c}"
  long        | "語🦊é, 語🦊é; 語🦊é\n語🦊é 語🦊é 語🦊é 語🦊é 語🦊é 語🦊é 語🦊é 語🦊é 語🦊é 語🦊é 語🦊é 語🦊é"
}

// Most samples are of a few kinds, so that values often compete for a field.
type Sample =
  | display_name(Wording)
  | name(Wording, Wording)
  | organization(Wording, Wording)
  | phone(Wording)
  | note(Wording)
  | url(Wording)
  | anything(Value)

test "every detail is read back or reported" (
  samples: List<(Sample, Wording, Preference?)>,
  settings: Profile,
  usual: Field,
  unsupported: List<Kind>,
) {
  var recipient = copy settings, contact = Contact { details: [] }
  for kind in Kind.all {
    if not unsupported.has(kind) and not recipient.fields.has(kind) {
      recipient.fields[kind] = usual
    }
  }

  for (sample, label, preference) in samples {
    value: Value = match sample {
      :display_name(wording) => :display_name(wording.words)
      :name(given, family) => :name(Name { given: given.words, family: family.words })
      :organization(name, unit) =>
        :organization(Organization { name: name.words, units: [unit.words] })
      :phone(wording) => :phone(wording.words)
      :note(wording) => :note(wording.words)
      :url(wording) => :url(wording.words)
      :anything(any_value) => any_value
    }

    contact.add(value, label.words, preference)
  }

  check_card(contact, recipient)
}

test "any contact is read back or reported, for any recipient" (
  contact: Contact,
  recipient: Profile,
) {
  check_card(contact, recipient)
}

table Dialing | label: Str {
  unlabeled   | ""
  mobile      | "Mobile"
  fax         | "Fax"
  work_fax    | "Office fax 2"
  punctuated  | "\u{200e}Work – fax:"
  shared      | "Phone/fax"
  spoken      | "Voice fax"
  telefax     | "Telefax"
  shouted     | "TELEFAX"
}

// There are so few of these that numbers often tie, and room is often short.
type Few = Int where 1 <= it <= 3

test "faxes and other numbers are read back or reported" (
  numbers: List<(Dialing, Few?)>,
  listed: List<(Dialing, Bool, Bool)>,
  room: Few?,
  field: Field,
  settings: Profile,
) {
  var recipient = copy settings, contact = Contact.new("Ada")
  recipient.fields[:phone] = Field { ..field, max_values: room.map(count => MaxValues(count)) }
  for (dialing, takes_faxes, takes_calls) in listed {
    edit labels = recipient.broader_labels.get_or_insert(dialing.label, [])
    if takes_faxes { labels.push(:fax) }
    if takes_calls { labels.push(:voice) }
  }

  for at, (dialing, preference) in numbers {
    contact.add(:phone("{at}"), dialing.label, preference.map(number => Preference(number)))
  }

  check_card(contact, recipient)
}

fn check_card(contact: Contact, recipient: Profile) {
  card = write(contact, recipient)
  var fields = read_card(card.text).filter(field => not field.parts.all(part => part.is_empty()))
  kept = Kind.all.flat_map(kind => in_written_order(contact.details, kind, recipient))
  has_own_name = kept.any(position => contact.details[position].value is :name(_))
  if recipient.version is :v2_1 and not has_own_name { remove_made_up_name(edit fields) }
  if stand_in_name(contact.details) is some(name) {
    expect fields.remove(0)
      == ReadField { group: none, name: "FN", parameters: Map(), parts: [name] }
  }

  moved = card.losses.filter(loss => loss.is_in_note)
  has_own_note = kept.any(position => contact.details[position].value is :note(_))
  expect fields.size == kept.size + if moved.is_empty() or has_own_note { 0 } else { 1 }
  expect card.losses.map(loss => loss.position).is_sorted()

  note_at = fields.find_where(field => field.name == "NOTE")
  for position, detail in contact.details {
    losses = card.losses.filter(loss => loss.position == position)
    expect losses.count(loss => loss.lost is :value(_)) == if kept.has(position) { 0 } else { 1 }
    check_small_losses(detail, losses, kept.has(position))
    at = kept.find(position) else continue
    field = fields[at]
    expect field.name == name_of(detail.value.kind(), recipient.version)
    expected = parts_of(detail.value, recipient.version)
    if at == note_at and not moved.is_empty() {
      expect field.parts[0].starts_with("{expected[0]}\n\n")
    } else if losses.any(loss => loss.lost is :parts) {
      // Joining has to change something, though that may be a part with only control characters.
      expect field.parts != expected or has_control(detail)
      expect expected.all(part => is_blank(part) or field.parts.join("").contains(part))
    } else if losses.any(loss => loss.lost is :url_spelling) {
      expect field.parts != expected
      expect field.parts == [expected[0].replace("\n", "%0A").replace(`\`, "%5C")]
    } else {
      expect field.parts == expected
    }

    support = recipient.fields.get(detail.value.kind()) else Field {}
    if not support.takes_parts { check_one_part(field) }
    check_label(detail, field, losses, support)
    is_favorite = survivors(contact.details, detail.value.kind(), recipient)[0] == position
    can_mark = support.takes_preference and (recipient.version is :v4 or is_favorite)
    check_mark(field, if can_mark { detail.preference } else { none }, recipient.version)
    has_rivals = fields.count(other => other.name == field.name) > 1
    expect losses.any(loss => loss.lost is :preference)
      == (detail.preference is not none and has_rivals and not can_mark)
  }

  for loss in moved {
    note = fields[note_at else panic("the card has no note")].parts[0]
    var texts = [cleaned(loss.detail.label)] + parts_of(loss.detail.value, recipient.version)
    if loss.detail.value is :birthday(date) | :anniversary(date) { texts[1] = "{date}" }
    expect texts.all(text => is_blank(text) or note.contains(text))
  }
}

// Where 3.0 has an empty N, 2.1 has one with the text of the first FN.
fn remove_made_up_name(edit fields: List<ReadField>) {
  shown = fields.first_where(field => field.name == "FN") else return
  parts: List<Text> = ["", shown.parts[0], "", "", ""]
  expect fields.remove(0) == ReadField { group: none, name: "N", parameters: Map(), parts }
}

// No loss is listed twice, and removed characters are reported just if the text is in the card.
fn check_small_losses(detail: Detail, losses: [Loss], has_field: Bool) {
  expect losses.all(loss => losses.count(other => other == loss) == 1)
  expect has_field or losses.all(loss => loss.lost is :value(_) | :control_characters)
  is_in_card = has_field or losses.any(loss => loss.is_in_note)
  expect losses.any(loss => loss.lost is :control_characters)
    == (is_in_card and has_control(detail))
}

fn has_control(detail: Detail) -> Bool {
  text = detail.label + raw_parts_of(detail.value, :v4).join("")
  text.bytes.any(byte => byte is 0..=8 | 14..=31 | 127)
}

// A recipient that takes no parts reads only the given name, the street or the first part.
fn check_one_part(field: ReadField) {
  read_at = if field.name == "N" { 1 } else if field.name == "ADR" { 2 } else { 0 }
  for at, part in field.parts { expect at == read_at or part.is_empty() }
}

fn check_mark(field: ReadField, preference: Preference?, version: Version) {
  expect field.types().has("pref") == (version is not :v4 and preference is not none)
  if version is :v4 and preference is some(number) {
    expect field.parameters.get("PREF") == "{number}"
  } else {
    expect not field.parameters.has("PREF")
  }
}

fn check_label(detail: Detail, field: ReadField, losses: [Loss], support: Field) {
  labels = field.labels()
  expect labels.all(label => support.labels.has(label))
  if support.takes_custom_labels { expect losses.all(loss => loss.lost is not :label(_)) }

  typed = cleaned(detail.label)
  if is_blank(typed) {
    expect labels.is_empty() and field.custom_label is none
    expect losses.all(loss => loss.lost is not :label(_))
  } else if field.custom_label is some(custom) {
    expect support.takes_custom_labels and custom == typed
  } else if not losses.any(loss => loss.lost == :label(labels)) {
    // The types have to account for every word of the label.
    var rest = typed.lower_ascii().replace("mobile", "cell").replace("cellular", "cell")
    for label in labels.sorted_by(label => -label.name.size) {
      expect rest.contains(label.name)
      rest = rest.replace(label.name, "")
    }

    expect rest.char_list().all(c => is_separator(c) or c == '/')
  }
}

// The positions of the details of a kind that should be written, from the most preferred.
fn survivors(details: [Detail], kind: Kind, recipient: Profile) -> List<Int> {
  var room = if kind is :display_name { 1 } else { 0 }
  if recipient.fields.get(kind) is some(field) { room = field.max_values else details.size }
  if kind is :name | :birthday | :anniversary { room = min(room, 1) }

  var kept = List<Int>()
  for rank in 1..=101 {
    for wants_fax in [false, true] {
      for position, detail in details {
        if detail.value.kind() != kind or detail.preference != Preference.of(rank) { continue }
        if is_fax(detail, recipient) != wants_fax { continue }
        if kept.size < room and can_be_written(detail.value, recipient) { kept.push(position) }
      }
    }
  }

  kept
}

fn in_written_order(details: [Detail], kind: Kind, recipient: Profile) -> List<Int> {
  kept = survivors(details, kind, recipient)
  faxes = kept.filter(position => is_fax(details[position], recipient))
  kept.filter(position => not faxes.has(position)) + faxes
}

// The words that may be in a fax's label, besides numbers.
const beside_fax = "fax home work cell pager text video textphone car iphone main postal parcel "
  + "other mobile cellular house apartment flat cottage residence personal private office business "
  + "company desk job android smartphone cellphone landline sms beeper tty mailing shipping delivery "
  + "phone telephone number line email address direct second summer holiday"

fn is_fax(detail: Detail, recipient: Profile) -> Bool {
  if detail.value is not :phone(_) or is_blank(cleaned(detail.label)) { return false }
  key = unicode.name_key(detail.label)
  for entry in reverse recipient.broader_labels.entry_list() {
    if unicode.name_key(entry.key) == key {
      return entry.value.has(:fax) and not entry.value.has(:voice)
    }
  }

  // A slash stays in its word, which is then unknown.
  words = unicode.split_where(key, c => is_separator(c))
  words.has("fax")
    and words.all(word => beside_fax.words().has(word) or word.bytes.all(byte => byte.is_digit()))
}

fn is_separator(c: Char) -> Bool { is_blank("{c}") or separating_punctuation.contains("{c}") }

// The name to show for a contact that has no display name, whatever the recipient takes.
fn stand_in_name(details: [Detail]) -> Text? {
  kinds: List<Kind> = [:display_name, :name, :organization]
  position = try kinds.flat_map(kind => survivors(details, kind, Profile.standard(:v4))).first()
  match details[position].value {
    :name(name) => joined([name.prefix, name.given, name.middle, name.family, name.suffix], " ")
    :organization(organization) => joined([organization.name] + organization.units, ", ")
    else => none
  }
}

fn joined(parts: [Text], separator: Str) -> Text {
  parts.map(part => cleaned(part)).filter(part => not is_blank(part)).join(separator)
}

fn can_be_written(value: Value, recipient: Profile) -> Bool {
  if value is :birthday(date) | :anniversary(date) {
    return date.year is not none or recipient.takes_dates_without_year
  }

  not parts_of(value, recipient.version).all(part => is_blank(part))
}

// The parts that a reader should find, in the order that the RFCs give.
fn parts_of(value: Value, version: Version) -> List<Text> {
  raw_parts_of(value, version).map(part => cleaned(part))
}

fn raw_parts_of(value: Value, version: Version) -> List<Text> {
  match value {
    :display_name(text) | :nickname(text) | :job_title(text) | :note(text) => [text]
    :phone(text) | :email(text) | :url(text) => [text]
    :name(name) => [name.family, name.given, name.middle, name.prefix, name.suffix]
    :organization(organization) => [organization.name] + organization.units
    :address(at) => [
      at.po_box,
      at.apartment,
      at.street,
      at.city,
      at.region,
      at.postal_code,
      at.country,
    ]
    :birthday(date) | :anniversary(date) => {
      dash = if version is :v3 { "-" } else { "" }
      start = if date.year is some(year) { "{year.zero_pad(4)}{dash}" } else { "--" }
      ["{start}{date.month.zero_pad(2)}{dash}{date.day.zero_pad(2)}"]
    }
  }
}

fn cleaned(text: Str) -> Text {
  var kept = List<u8>()
  for at, byte in text.bytes {
    if byte is 11 | 12 or (byte == '\r' and text.get(at + 1) != '\n') { kept.push('\n') }
    if byte is '\t' | '\n' or (byte >= ' ' and byte != 0x7f) { kept.push(byte) }
  }

  kept.utf8_lossy().replace("\u{85}", "\n").replace("\u{2028}", "\n").replace("\u{2029}", "\n")
}

fn is_blank(text: Str) -> Bool {
  text.char_list().all(c => c.is_space() or invisible_characters.contains("{c}"))
}
