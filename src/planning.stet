// Decides which of a contact's details get a field in the card, and reports the rest.

import ./contact { Detail, Kind, Value }
import ./losses { Loss, Reason }
import ./profile { Profile }
import ./ranking { Entry, most_preferred }
import ./syntax { Property }

pub data Plan { properties: List<Property>, losses: List<Loss> }

pub fn plan_card(details: [Detail], recipient: Profile) -> Plan {
  entries = List.filled_by(details.size, position => Entry { position, detail: details[position] })
  var properties = List<Property>(), is_written = List.filled(details.size, false)
  for kind in Kind.all {
    field = recipient.field(kind) else continue
    candidates = entries.filter(
      entry => entry.detail.value.kind() == kind and obstacle(entry.detail.value, recipient) is none
    )
    for entry in most_preferred(candidates, field.limit(kind)) {
      properties.push(Property { value: entry.detail.value })
      is_written[entry.position] = true
    }
  }

  var report = List<Loss>()
  for position, detail in details {
    if is_written[position] { continue }
    report.push(Loss {
      position,
      detail,
      lost: :value(obstacle(detail.value, recipient) else :outranked),
    })
  }

  Plan { properties, losses: report }
}

// Why a value can't be written at all. Such a value doesn't compete for a place, so that a blank
// number can't push out a real one.
fn obstacle(value: Value, recipient: Profile) -> Reason? {
  if value.is_blank() { return :blank }
  if recipient.field(value.kind()) is none { return :unsupported }
  if value.lacks_year() and not recipient.takes_dates_without_year { return :needs_year }
  none
}
