// Lemmas that carry what's known of a plan's properties over to the fields that a reader finds.

part of rules

pub proof fn carries_over(
  details: [Detail],
  properties: [Property],
  losses: [Loss],
  recipient: Profile,
) {
  spec version = recipient.version
  spec fields = card_fields(properties, version)

  require every property in properties { is_taken_by(recipient, property) }

  claim is_one_card_for(recipient, fields) by { makes_one_card(properties, recipient) }
  claim every position, detail in details {
    entry = entry_of(position, detail, recipient)
    if any property in properties { stands_for(property, entry, losses, recipient) } {
      is_written(entry, fields, losses, recipient)
    }
  } by {
    written_in_card(entry_of(position, detail, recipient), properties, losses, recipient)
  }

  claim every kind: Kind {
    count_fields(fields, kind, version)
      == max(count_kind(properties, kind), Int(is_required(kind, version)))
  } by {
    card_counts(properties, kind, version)
  }

  claim if any property in properties { is_note_of(property, losses) } {
    has_note_of(fields, losses)
  } by {
    note_in_card(properties, losses, version)
  }
}

pub proof fn names_carry_over(properties: [Property], version: Version) {
  spec fields = card_fields(properties, version)

  require every property in properties {
    if property.value is :display_name(_) { property.value.is_visible() }
  }

  claim if count_kind(properties, :display_name) > 0 {
    shows_a_name(fields)
  } else {
    fields.has(ReadField { name: "FN", parts: [""] })
  }

  claim every property in properties {
    every value: Value {
      if is_display_name_for(property, value) { is_shown_as(fields, value) }
    }
  } by {
    body_has(properties, property, version)
  }

  body_shows_names(properties, version)
}

proof fn body_shows_names(properties: [Property], version: Version) {
  require every property in properties {
    if property.value is :display_name(_) { property.value.is_visible() }
  }

  decreases properties.size
  claim every field in body_fields(properties, version) {
    if field.name == "FN" { field.parts.size == 1 and has_visible_char(field.parts[0]) }
  }

  if properties.last() is some(last) {
    body_shows_names(properties[..properties.size - 1], version)
  }
}

pub proof fn is_listed_by_name(properties: [Property]) {
  require every property in properties {
    if property.value is :display_name(_) | :name(_) { property.value.is_visible() }
  }

  claim if count_kind(properties, :display_name) > 0 {
    lists_a_name(card_fields(properties, :v2_1))
  }

  if count_kind(properties, :display_name) == 0 { return }
  prove has_visible_char(first_shown(properties))
  prove has_visible_char(name_field(first_shown(properties)).parts[1])
  body_lists_names(properties)
  card_counts(properties, :name, :v2_1)
}

proof fn body_lists_names(properties: [Property]) {
  require every property in properties {
    if property.value is :name(_) { property.value.is_visible() }
  }

  decreases properties.size
  claim every field in body_fields(properties, :v2_1) {
    if field.name == "N" {
      any part in field.parts { has_visible_char(part) }
    }
  }

  if properties.last() is some(last) { body_lists_names(properties[..properties.size - 1]) }
}

proof fn body_has(properties: [Property], property: Property, version: Version) {
  require properties.has(property)
  decreases properties.size
  claim any field in body_fields(properties, version) {
    field == field_for(property, version, field.group)
      and if property.custom_label is some(typed) {
        has_custom_label(field, body_fields(properties, version), typed)
      } else {
        field.group.is_empty()
      }
  }

  last = properties.size - 1
  if properties[last] != property { body_has(properties[..last], property, version) }
}

proof fn reads_parameters(property: Property, version: Version, group: [u8]) {
  spec field = field_for(property, version, group)
  claim has_just(field, property.labels)
  claim is_marked(field) == (property.preference is not none)

  names = property.labels.map(label => label.name.bytes)
  prove names.filter(name => name != "pref") == names
}

proof fn written_in_card(entry: Entry, properties: [Property], losses: [Loss], recipient: Profile) {
  claim if any property in properties { stands_for(property, entry, losses, recipient) } {
    is_written(entry, card_fields(properties, recipient.version), losses, recipient)
  }

  version = recipient.version
  if properties.first_where(each => stands_for(each, entry, losses, recipient)) is some(property) {
    joined_is_shown(property.value, entry.detail.value, version)
    body_has(properties, property, version)
    prove every field in body_fields(properties, version) {
      has_just(field_for(property, version, field.group), property.labels)
    } by {
      reads_parameters(property, version, field.group)
    }

    if entry.detail.value is :note(start) and property.value is :note(whole) {
      cleaned_keeps_start(start, whole)
    }
  }
}

proof fn body_is_supported(properties: [Property], recipient: Profile) {
  require every property in properties { is_taken_by(recipient, property) }
  decreases properties.size
  claim every field in body_fields(properties, recipient.version) {
    is_supported(field, body_fields(properties, recipient.version), recipient)
  }

  if properties.last() is some(last) {
    front = properties[..properties.size - 1]
    body_is_supported(front, recipient)
    added = body_fields(properties, recipient.version)[body_fields(front, recipient.version).size]
    reads_parameters(last, recipient.version, added.group)
  }
}

proof fn makes_one_card(properties: [Property], recipient: Profile) {
  require every property in properties { is_taken_by(recipient, property) }
  claim is_one_card_for(recipient, card_fields(properties, recipient.version))

  body_is_supported(properties, recipient)
  if properties.first_where(each => each.value is :display_name(_)) is some(first) {
    body_has(properties, first, recipient.version)
  }
}

proof fn names_differ(kind: Kind, other: Kind, version: Version) {
  claim (name_for(kind, version) == name_for(other, version)) == (kind == other)
}

proof fn body_counts(properties: [Property], kind: Kind, version: Version) {
  decreases properties.size
  claim count_fields(body_fields(properties, version), kind, version)
    == count_kind(properties, kind)

  if properties.last() is some(last) {
    body_counts(properties[..properties.size - 1], kind, version)
    names_differ(kind, last.value.kind(), version)
  }
}

proof fn card_counts(properties: [Property], kind: Kind, version: Version) {
  claim count_fields(card_fields(properties, version), kind, version)
    == max(count_kind(properties, kind), Int(is_required(kind, version)))

  body_counts(properties, kind, version)
}

proof fn shown_in_part(parts: [[u8]], whole: [u8], texts: [[u8]]) {
  require parts.has(cleaned(whole)) and containing.includes_all(whole, texts)
  require every text in texts { is_utf8(text) }
  claim shows(parts, texts)

  prove every text in texts { includes(cleaned(whole), cleaned(text)) } by {
    cleaned_includes(whole, text)
  }
}

proof fn note_in_card(properties: [Property], losses: [Loss], version: Version) {
  claim if any property in properties { is_note_of(property, losses) } {
    has_note_of(card_fields(properties, version), losses)
  }

  if properties.first_where(each => is_note_of(each, losses)) is some(property)
      and property.value is :note(text) {
    prove every loss in losses {
      if loss.is_in_note {
        shows(parts_for(property.value, version), loss.detail.readable_texts())
      }
    } by {
      shown_in_part(parts_for(property.value, version), text, loss.detail.readable_texts())
    }
  }
}

proof fn joined_is_shown(value: Value, given: Value, version: Version) {
  claim if is_joined_from(value, given) { shows(parts_for(value, version), given.readable_texts()) }

  if not is_joined_from(value, given) { return }
  parts = parts_for(value, version)
  if value is :name(name) { shown_in_part(parts, name.given, given.readable_texts()) }
}
