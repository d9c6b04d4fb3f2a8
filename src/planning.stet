// Decides which of a contact's details get a field in the card, and reports the rest.

import ./contact { Detail, Kind, Value }
import ./fitting { fit, place_of }
import ./labels { Glossary }
import ./losses { Loss, Lost, Reason }
import ./overflow { add_to_note, goes_in_note }
import ./profile { Profile }
import ./ranking { Entry, most_preferred }
import ./syntax { Property }

pub data Plan { properties: List<Property>, losses: List<Loss> }

pub fn plan_card(details: [Detail], recipient: Profile) -> Plan {
  entries = List.filled_by(details.size, position => Entry { position, detail: details[position] })
  glossary = Glossary.new(recipient.broader_labels)
  var properties = List<Property>(), report = List<Loss>()
  var is_written = List.filled(details.size, false)
  for kind in Kind.all {
    field = recipient.field(kind) else continue
    candidates = entries.filter(
      entry => entry.detail.value.kind() == kind and obstacle(entry.detail.value, recipient) is none
    )
    kept = most_preferred(candidates, field.limit(kind))
    for index, entry in kept {
      fitted = fit(entry.detail, place_of(index, kept.size), field, recipient.version, glossary)
      for lost in fitted.lost { report.push(loss_of(entry, lost, recipient)) }
      properties.push(fitted.property)
      is_written[entry.position] = true
    }
  }

  for entry in entries {
    if is_written[entry.position] { continue }
    lost = Lost.value(obstacle(entry.detail.value, recipient) else :outranked)
    report.push(loss_of(entry, lost, recipient))
    if goes_in_note(lost, recipient) and entry.detail.has_unwritable() {
      report.push(loss_of(entry, :control_characters, recipient))
    }
  }

  report.sort_by(loss => loss.position)
  add_to_note(edit properties, report)
  Plan { properties, losses: report }
}

fn loss_of(entry: Entry, lost: Lost, recipient: Profile) -> Loss {
  is_in_note = goes_in_note(lost, recipient)
  Loss { position: entry.position, detail: entry.detail, lost, is_in_note }
}

// Why a value can't be written at all. Such a value doesn't compete for a place, so that a blank
// number can't push out a real one.
fn obstacle(value: Value, recipient: Profile) -> Reason? {
  if value.is_blank() { return :blank }
  if recipient.field(value.kind()) is none { return :unsupported }
  if value.lacks_year() and not recipient.takes_dates_without_year { return :needs_year }
  none
}
