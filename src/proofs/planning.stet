// What the steps of planning tell each other, and a lemma that joins them.

part of planning

spec fn is_sound(fitted: Fitted, entries: [Entry], recipient: Profile) -> Bool {
  entries.has(fitted.entry)
    and fitted.is_faithful()
    and (fitted.property.value == fitted.entry.detail.value
      or not recipient.terms_for(fitted.entry.kind()).takes_parts)
    and follow_from(fitted.property.labels, fitted.entry.detail.label, recipient.broader_labels)
    and (fitted.property.value is not :name(_) or fitted.property.value.is_visible())
    and is_taken_by(recipient, fitted.property)
    and survives(fitted.entry, entries, recipient)
}

spec fn is_about(loss: Loss, entry: Entry) -> Bool {
  loss.position == entry.position and loss.detail == entry.detail
}

spec fn count_fitted(written: [Fitted], kind: Kind) -> Int {
  written.count(fitted => fitted.property.value.kind() == kind)
}

spec fn is_among(entry: Entry, written: [Fitted]) -> Bool {
  any fitted in written { fitted.entry == entry }
}

// A fitted property stands for its entry once its losses are listed and the note is filled.
proof fn still_stands(
  property: Property,
  fitted: Fitted,
  entries: [Entry],
  report: [Loss],
  recipient: Profile,
) {
  require is_sound(fitted, entries, recipient)
  require every lost in fitted.lost { is_reported(report, fitted.entry.position, lost) }
  require property == Property { ..fitted.property, value: property.value }
  require starts_as(property.value, fitted.property.value)
  require has_moved(report) or property == fitted.property
  claim stands_for(property, fitted.entry, report, recipient)
}

proof fn display_name_has_place(entries: [Entry], recipient: Profile) {
  claim (places(:display_name, entries, recipient) > 0) == has_visible(entries, :display_name)
}
