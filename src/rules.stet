// The terms of the claims on `write`, which speak only of what a reader finds in the card's text
// and of the losses.

part proofs/rules

import ./contact { Detail, Kind, Value }
import ./expected {
  body_fields, card_fields, count_kind, field_for, first_shown, label_field, name_field, name_for,
  opening_fields, parts_for, placeholders,
}
import ./fitting { are_as_typed, follow_from, is_joined_from }
import ./labels/standard { Label }
import ./losses { Loss, is_left_out, is_reported }
import ./naming { is_display_name_for }
import ./overflow { has_moved, is_note_of }
import ./planning { is_taken_by, reports_spelling, stands_for }
import ./profile { Profile }
import ./ranking { Entry, entry_of }
import ./reading { ReadField }
import ./syntax { Property, Version }
import ./text/blanks { has_visible_char }
import ./text/cleaning { cleaned, cleaned_keeps_start }
import ./text/containing { cleaned_includes, includes }

// Whether some field of a card has a detail, apart from what the losses say of it.
pub spec fn is_written(
  entry: Entry,
  fields: [ReadField],
  losses: [Loss],
  recipient: Profile,
) -> Bool {
  reports_spelling(losses, entry) and any field in fields {
    field.name == name_for(entry.kind(), recipient.version)
      and (has_value(field, entry.detail.value, losses, recipient.version)
        or has_joined_value(field, entry, losses, recipient))
      and (has_custom_label(field, fields, entry.detail.label)
        or accounts_for_label(field, entry, losses))
      and has_true_labels(field, entry.detail.label, recipient)
  }
}

// A note may have moved details after it.
spec fn has_value(field: ReadField, value: Value, losses: [Loss], version: Version) -> Bool {
  field.parts == parts_for(value, version)
    or (has_moved(losses)
      and value is :note(text)
      and field.parts.size == 1
      and cleaned(text).is_prefix_of(field.parts[0]))
}

spec fn has_joined_value(
  field: ReadField,
  entry: Entry,
  losses: [Loss],
  recipient: Profile,
) -> Bool {
  not recipient.terms_for(entry.kind()).takes_parts
    and is_reported(losses, entry.position, :parts)
    and shows(field.parts, entry.detail.value.readable_texts())
}

// Whether a field's standard labels say what was typed, or a loss names them as its replacement.
spec fn accounts_for_label(field: ReadField, entry: Entry, losses: [Loss]) -> Bool {
  any labels: List<Label> {
    has_just(field, labels)
      and (are_as_typed(labels, entry.detail.label)
        or is_reported(losses, entry.position, :label(labels)))
  }
}

// Whether a field's standard labels are the typed ones or broader, even beside a custom label.
spec fn has_true_labels(field: ReadField, typed: Str, recipient: Profile) -> Bool {
  any labels: List<Label> {
    has_just(field, labels) and follow_from(labels, typed, recipient.broader_labels)
  }
}

spec fn has_custom_label(field: ReadField, fields: [ReadField], typed: Str) -> Bool {
  field.group.size > 0 and fields.has(label_field(typed, field.group))
}

// Whether a field's standard labels are exactly these.
spec fn has_just(field: ReadField, labels: [Label]) -> Bool {
  opaque

  field.values_of("TYPE").filter(name => name != "pref") == labels.map(label => label.name.bytes)
}

spec fn is_marked(field: ReadField) -> Bool {
  opaque

  field.values_of("PREF").size > 0 or field.values_of("TYPE").has("pref")
}

// Whether one value has a place, while another of its kind is left out for lack of room.
pub spec fn displaces(kept: Entry, dropped: Entry, losses: [Loss]) -> Bool {
  kept.kind() == dropped.kind()
    and not is_left_out(losses, kept.position)
    and is_reported(losses, dropped.position, :value(:outranked))
}

pub spec fn has_stronger_preference(detail: Detail, other: Detail) -> Bool {
  mine = detail.preference else return false
  theirs = other.preference else return true
  mine < theirs
}

// Whether one note has the label and the value of each detail that's said to be in it.
pub spec fn has_note_of(fields: [ReadField], losses: [Loss]) -> Bool {
  any field in fields {
    field.name == "NOTE" and every loss in losses {
      if loss.is_in_note { shows(field.parts, loss.detail.readable_texts()) }
    }
  }
}

spec fn shows(parts: [[u8]], texts: [[u8]]) -> Bool {
  opaque

  any part in parts {
    every text in texts { includes(part, cleaned(text)) }
  }
}

// Whether a card has a display name, and none that's blank.
pub spec fn shows_a_name(fields: [ReadField]) -> Bool {
  any field in fields { field.name == "FN" } and every field in fields {
    if field.name == "FN" { field.parts.size == 1 and has_visible_char(field.parts[0]) }
  }
}

// Whether a card has a structured name, and none that's blank.
pub spec fn lists_a_name(fields: [ReadField]) -> Bool {
  any field in fields { field.name == "N" } and every field in fields {
    if field.name == "N" {
      any part in field.parts { has_visible_char(part) }
    }
  }
}

// Whether a card has a value as its display name, with no label or preference mark.
pub spec fn is_shown_as(fields: [ReadField], value: Value) -> Bool {
  fields.has(ReadField { name: "FN", parts: [cleaned(value.joined())] })
}

// Whether the fields make one card, with nothing in it that the recipient doesn't support.
pub spec fn is_one_card_for(recipient: Profile, fields: [ReadField]) -> Bool {
  fields.size > 2
    and fields[..2] == opening_fields(recipient.version)
    and fields[fields.size - 1] == ReadField { name: "END", parts: ["VCARD"] }
    and every field in fields[2..fields.size - 1] { is_supported(field, fields, recipient) }
}

// A custom label is supported if the field that it's grouped with takes one.
spec fn is_supported(field: ReadField, fields: [ReadField], recipient: Profile) -> Bool {
  placeholders([], recipient.version).has(field)
    or (recipient.version is :v2_1 and repeats_display_name(field, fields))
    or is_supported_value(field, recipient)
    or (field.name == "X-ABLabel" and field.group.size > 0 and any owner in fields {
      owner.group == field.group and is_supported_value(owner, recipient)
    })
}

// Whether a field is a bare N whose only text is that of an FN.
spec fn repeats_display_name(field: ReadField, fields: [ReadField]) -> Bool {
  any shown in fields {
    shown.name == "FN" and shown.parts.size == 1 and field == name_field(shown.parts[0])
  }
}

spec fn is_supported_value(field: ReadField, recipient: Profile) -> Bool {
  opaque

  any kind: Kind {
    terms = recipient.terms_for(kind)
    recipient.supports(kind)
      and field.name == name_for(kind, recipient.version)
      and (field.group.is_empty() or terms.takes_custom_labels)
      and (not is_marked(field) or terms.takes_preference)
      and any labels: List<Label> {
        has_just(field, labels) and every label in labels { terms.labels.has(label) }
      }
  }
}

pub spec fn count_fields(fields: [ReadField], kind: Kind, version: Version) -> Int {
  fields.count(field => field.name == name_for(kind, version))
}

// Whether a card is invalid without a field of this kind.
pub spec fn is_required(kind: Kind, version: Version) -> Bool {
  kind is :display_name or (kind is :name and version is not :v4)
}
