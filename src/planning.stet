// Decides which of a contact's details get a field in the card, and reports the rest.

part proofs/planning

import ./contact { Detail, Kind, Value }
import ./expected { count_kind }
import ./fitting { Fitted, Marking, fit, follow_from, is_joined_from, keeps_label, place_of, suits }
import ./labels/glossary { Glossary }
import ./losses { Loss, Lost, Reason, is_left_out, is_reported }
import ./naming { has_visible, is_display_name_for, is_named, stand_in, stands_in }
import ./overflow {
  add_to_note, belongs_in_note, goes_in_note, has_moved, is_needed_for, is_note_of, starts_as,
}
import ./profile { Profile }
import ./ranking {
  Entry, entries_of, entry_of, has_no_repeats, most_preferred, places, rivals, survives,
}
import ./syntax { Property }

pub data Plan { properties: List<Property>, losses: List<Loss> }

pub fn plan_card(details: [Detail], recipient: Profile, marking: Marking) -> Plan {
  // Every detail has a property that stands for it, or is reported as left out.
  claim every position, detail in details {
    is_left_out(result.losses, position) or any property in result.properties {
      stands_for(property, entry_of(position, detail, recipient), result.losses, recipient)
    }
  }

  // The card gets only fields, labels and preferences that the recipient supports.
  claim every property in result.properties { is_taken_by(recipient, property) }

  // Each loss names the right detail, and is in the note just if that's allowed and worth it.
  claim every loss in result.losses { details.get(loss.position) == loss.detail }
  claim every loss in result.losses { loss.is_in_note == belongs_in_note(loss.lost, recipient) }
  claim if has_moved(result.losses) {
    any property in result.properties { is_note_of(property, result.losses) }
  }

  // Just those values are left out that can't be written or have no room, each for a true reason.
  claim every entry in entries_of(details, recipient) {
    is_left_out(result.losses, entry.position)
      != survives(entry, entries_of(details, recipient), recipient)
  }

  claim every loss in result.losses {
    if loss.lost is :value(reason) { is_true_of(reason, loss.detail.value, recipient) }
  }

  // Each kind gets as many fields as there's room for, and no more.
  claim every kind: Kind {
    needs_one = is_needed_for(result.losses, kind)
      or (kind is :display_name and is_named(entries_of(details, recipient)))
    count_kind(result.properties, kind)
      == max(places(kind, entries_of(details, recipient), recipient), Int(needs_one))
  }

  // There's a display name just if the contact has a name of any kind.
  claim (count_kind(result.properties, :display_name) > 0)
    == is_named(entries_of(details, recipient))

  // Neither that nor a structured name is ever blank.
  claim every property in result.properties {
    if property.value is :display_name(_) | :name(_) { property.value.is_visible() }
  }

  claim every entry in entries_of(details, recipient) {
    if stands_in(entry, entries_of(details, recipient)) {
      any property in result.properties { is_display_name_for(property, entry.detail.value) }
    }
  }

  glossary = Glossary.new(recipient.broader_labels)
  entries = List.filled_by(details.size, at => Entry.new(at, details[at], glossary))
  prove entries == entries_of(details, recipient)
  written = fill_fields(entries, recipient, marking, glossary)
  omitted = left_out(entries, written)
  report = list_losses(written, omitted, recipient)

  // A position stands for one detail, so a written entry is never among those reported as left out.
  prove every entry in entries { details.get(entry.position) == entry.detail }
  prove every fitted in written { details.get(fitted.entry.position) == fitted.entry.detail }
  prove every fitted in written { not is_left_out(report, fitted.entry.position) }

  var properties = written.map(fitted => fitted.property)
  add_to_note(edit properties, report)
  prove every at, fitted in written {
    stands_for(properties[at], fitted.entry, report, recipient)
  } by {
    still_stands(properties[at], fitted, entries, report, recipient)
  }

  proof display_name_has_place(entries, recipient)
  if stand_in(entries) is some(name) { properties.insert(0, name) }
  Plan { properties, losses: report }
}

// Whether a property has all of an entry's detail, apart from what the report says of it.
pub spec fn stands_for(
  property: Property,
  entry: Entry,
  report: [Loss],
  recipient: Profile,
) -> Bool {
  property.value.kind() == entry.kind()
    and (property.value == entry.detail.value
      or (has_moved(report) and starts_as(property.value, entry.detail.value))
      or (not recipient.terms_for(entry.kind()).takes_parts
        and is_reported(report, entry.position, :parts)
        and is_joined_from(property.value, entry.detail.value)))
    and reports_spelling(report, entry)
    and (keeps_label(property, entry.detail.label)
      or is_reported(report, entry.position, :label(property.labels)))
    and follow_from(property.labels, entry.detail.label, recipient.broader_labels)
}

// Whether a report has each change to a detail's characters, apart from its line breaks.
pub spec fn reports_spelling(report: [Loss], entry: Entry) -> Bool {
  (not entry.detail.loses_characters() or is_reported(report, entry.position, :control_characters))
    and (not entry.detail.value.is_respelled()
      or is_reported(report, entry.position, :url_spelling))
}

pub spec fn is_taken_by(recipient: Profile, property: Property) -> Bool {
  kind = property.value.kind()
  recipient.supports(kind) and suits(property, recipient.terms_for(kind))
}

fn fill_fields(
  entries: [Entry],
  recipient: Profile,
  marking: Marking,
  glossary: Glossary,
) -> List<Fitted> {
  proved require has_no_repeats(entries) and glossary.has_entries_of(recipient.broader_labels)
  claim every fitted in result { is_sound(fitted, entries, recipient) }
  claim every kind: Kind {
    count_fitted(result, kind) == places(kind, entries, recipient)
  }

  claim every entry in entries {
    if survives(entry, entries, recipient) { is_among(entry, result) }
  }

  var written = List<Fitted>()
  for at, kind in Kind.all {
    invariant every entry in entries {
      if Int(entry.kind()) < at and survives(entry, entries, recipient) { is_among(entry, written) }
    }

    invariant every other: Kind {
      count_fitted(written, other)
        == if Int(other) < at { places(other, entries, recipient) } else { 0 }
    }

    written.append(fill_field(entries, kind, recipient, marking, glossary))
  }

  written
}

fn fill_field(
  entries: [Entry],
  kind: Kind,
  recipient: Profile,
  marking: Marking,
  glossary: Glossary,
) -> List<Fitted> {
  proved require has_no_repeats(entries)
  claim if glossary.has_entries_of(recipient.broader_labels) {
    every fitted in result { is_sound(fitted, entries, recipient) }
  }

  claim every other: Kind {
    count_fitted(result, other) == if other == kind { places(kind, entries, recipient) } else { 0 }
  }

  claim every entry in entries {
    if entry.kind() == kind and survives(entry, entries, recipient) { is_among(entry, result) }
  }

  candidates = entries.filter(
    entry => entry.kind() == kind and obstacle(entry.detail.value, recipient) is none
  )
  prove candidates == rivals(kind, entries, recipient)
  prove has_no_repeats(candidates)
  field = recipient.field(kind) else return []
  kept = most_preferred(candidates, field.limit(kind))
  prove kept.size == places(kind, entries, recipient)
  prove every entry in candidates { kept.has(entry) == survives(entry, entries, recipient) }
  var written = List.filled_by(
    kept.size,
    at => fit(kept[at], place_of(at, kept.size), field, marking, glossary),
  )
  prove every fitted in written { fitted.property.value.kind() == kind }
  prove every at, entry in kept { written[at].entry == entry and is_among(entry, written) }
  prove every entry in entries {
    if entry.kind() == kind and survives(entry, entries, recipient) { kept.has(entry) }
  }

  // A preferred fax has kept its place and its mark, but it too goes after the other numbers.
  if kind is :phone { written.sort_by(fitted => fitted.entry.is_fax) }
  written
}

fn left_out(entries: [Entry], written: [Fitted]) -> List<Entry> {
  claim every entry in result {
    entries.has(entry) and every fitted in written { fitted.entry.position != entry.position }
  }

  claim every entry in entries {
    result.has(entry) or any fitted in written { fitted.entry.position == entry.position }
  }

  positions = Set.of(written.map(fitted => fitted.entry.position))
  entries.filter(entry => not positions.has(entry.position))
}

fn list_losses(written: [Fitted], omitted: [Entry], recipient: Profile) -> List<Loss> {
  proved require every fitted in written { fitted.is_faithful() }
  claim every loss in result {
    if loss.lost is :value(reason) { is_true_of(reason, loss.detail.value, recipient) }
  }

  claim every entry in omitted { is_left_out(result, entry.position) }
  claim every fitted in written {
    every lost in fitted.lost {
      any loss in result { loss.position == fitted.entry.position and loss.lost == lost }
    }
  }

  claim every loss in result { loss.is_in_note == belongs_in_note(loss.lost, recipient) }

  claim every loss in result {
    any entry in omitted { is_about(loss, entry) }
      or any fitted in written { is_about(loss, fitted.entry) and fitted.lost.has(loss.lost) }
  }

  var report =
    written.flat_map(fitted => fitted.lost.map(lost => loss_of(fitted.entry, lost, recipient)))
  report.append(omitted.flat_map(entry => losses_of_omitted(entry, recipient)))
  report.sort_by(loss => loss.position)
  report
}

fn losses_of_omitted(entry: Entry, recipient: Profile) -> List<Loss> {
  loss = loss_of(entry, :value(obstacle(entry.detail.value, recipient) else :outranked), recipient)
  if loss.is_in_note and entry.detail.has_unwritable() {
    [loss, loss_of(entry, :control_characters, recipient)]
  } else {
    [loss]
  }
}

fn loss_of(entry: Entry, lost: Lost, recipient: Profile) -> Loss {
  is_in_note = goes_in_note(lost, recipient)
  Loss { position: entry.position, detail: entry.detail, lost, is_in_note }
}

// Why a value can't be written at all. Such a value doesn't compete for a place, so that a blank
// number can't push out a real one.
fn obstacle(value: Value, recipient: Profile) -> Reason? {
  claim (result is none) == recipient.can_take(value)
  claim is_true_of(result else :outranked, value, recipient)

  if value.is_blank() { return :blank }
  if recipient.field(value.kind()) is none { return :unsupported }
  if value.lacks_year() and not recipient.takes_dates_without_year { return :needs_year }
  none
}

// Whether a reason for leaving a value out is the truth.
pub spec fn is_true_of(reason: Reason, value: Value, recipient: Profile) -> Bool {
  match reason {
    :blank => not value.is_visible()
    :unsupported => value.is_visible() and not recipient.supports(value.kind())
    :needs_year => recipient.needs_year_in(value)
    :outranked => recipient.can_take(value)
  }
}
