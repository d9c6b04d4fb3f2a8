// A slow model of which details a card has, and of what a reader should find for each.

import cardwriter { Detail, Kind, Preference, Profile, Value, Version }
import unicode
import ./characters { invisible_characters, separating_punctuation }

// The positions of the details of a kind that should be written, from the most preferred.
pub fn survivors(details: [Detail], kind: Kind, recipient: Profile) -> List<Int> {
  var room = if kind is :display_name { 1 } else { 0 }
  if recipient.fields.get(kind) is some(field) { room = field.max_values else details.size }
  if kind is :name | :birthday | :anniversary { room = min(room, 1) }

  var kept = List<Int>()
  for rank in 1..=101 {
    for wants_fax in [false, true] {
      for position, detail in details {
        if detail.value.kind() != kind or detail.preference != Preference.of(rank) { continue }
        if is_fax(detail, recipient) != wants_fax { continue }
        if kept.size < room and can_be_written(detail.value, recipient) { kept.push(position) }
      }
    }
  }

  kept
}

pub fn in_written_order(details: [Detail], kind: Kind, recipient: Profile) -> List<Int> {
  kept = survivors(details, kind, recipient)
  faxes = kept.filter(position => is_fax(details[position], recipient))
  kept.filter(position => not faxes.has(position)) + faxes
}

// The words that may be in a fax's label, besides numbers.
const beside_fax = "fax home work cell pager text video textphone car iphone main postal parcel "
  + "other mobile cellular house apartment flat cottage residence personal private office business "
  + "company desk job android smartphone cellphone landline sms beeper tty mailing shipping delivery "
  + "phone telephone number line email address direct second summer holiday"

fn is_fax(detail: Detail, recipient: Profile) -> Bool {
  if detail.value is not :phone(_) or is_blank(cleaned(detail.label)) { return false }
  key = unicode.name_key(detail.label)
  for entry in reverse recipient.broader_labels.entry_list() {
    if unicode.name_key(entry.key) == key {
      return entry.value.has(:fax) and not entry.value.has(:voice)
    }
  }

  // A slash stays in its word, which is then unknown.
  words = unicode.split_where(key, c => is_separator(c))
  words.has("fax")
    and words.all(word => beside_fax.words().has(word) or word.bytes.all(byte => byte.is_digit()))
}

pub fn is_separator(c: Char) -> Bool { is_blank("{c}") or separating_punctuation.contains("{c}") }

// The name to show for a contact that has no display name, whatever the recipient takes.
pub fn stand_in_name(details: [Detail]) -> Text? {
  kinds: List<Kind> = [:display_name, :name, :organization]
  position = try kinds.flat_map(kind => survivors(details, kind, Profile.standard(:v4))).first()
  match details[position].value {
    :name(name) => joined([name.prefix, name.given, name.middle, name.family, name.suffix], " ")
    :organization(organization) => joined([organization.name] + organization.units, ", ")
    else => none
  }
}

fn joined(parts: [Text], separator: Str) -> Text {
  parts.map(part => cleaned(part)).filter(part => not is_blank(part)).join(separator)
}

fn can_be_written(value: Value, recipient: Profile) -> Bool {
  if value is :birthday(date) | :anniversary(date) {
    return date.year is not none or recipient.takes_dates_without_year
  }

  not parts_of(value, recipient.version).all(part => is_blank(part))
}

// The parts that a reader should find, in the order that the RFCs give.
pub fn parts_of(value: Value, version: Version) -> List<Text> {
  raw_parts_of(value, version).map(part => cleaned(part))
}

fn raw_parts_of(value: Value, version: Version) -> List<Text> {
  match value {
    :display_name(text) | :nickname(text) | :job_title(text) | :note(text) => [text]
    :phone(text) | :email(text) | :url(text) => [text]
    :name(name) => [name.family, name.given, name.middle, name.prefix, name.suffix]
    :organization(organization) => [organization.name] + organization.units
    :address(at) => [
      at.po_box,
      at.apartment,
      at.street,
      at.city,
      at.region,
      at.postal_code,
      at.country,
    ]
    :birthday(date) | :anniversary(date) => {
      dash = if version is :v3 { "-" } else { "" }
      start = if date.year is some(year) { "{year.zero_pad(4)}{dash}" } else { "--" }
      ["{start}{date.month.zero_pad(2)}{dash}{date.day.zero_pad(2)}"]
    }
  }
}

pub fn cleaned(text: Str) -> Text {
  var kept = List<u8>()
  for at, byte in text.bytes {
    if byte is 11 | 12 or (byte == '\r' and text.get(at + 1) != '\n') { kept.push('\n') }
    if byte is '\t' | '\n' or (byte >= ' ' and byte != 0x7f) { kept.push(byte) }
  }

  kept.utf8_lossy().replace("\u{85}", "\n").replace("\u{2028}", "\n").replace("\u{2029}", "\n")
}

pub fn has_control(detail: Detail) -> Bool {
  text = detail.label + raw_parts_of(detail.value, :v4).join("")
  text.bytes.any(byte => byte is 0..=8 | 14..=31 | 127)
}

pub fn is_blank(text: Str) -> Bool {
  text.char_list().all(c => c.is_space() or invisible_characters.contains("{c}"))
}
