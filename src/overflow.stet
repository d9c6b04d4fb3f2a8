// Keeps what a recipient has no field for in the card's note, where a person can still read it.

import ./contact { Kind, Value }
import ./expected { count_kind }
import ./losses { Loss, Lost }
import ./profile { Profile }
import ./syntax { Property }

pub fn goes_in_note(lost: Lost, recipient: Profile) -> Bool {
  is_worth_reading = match lost {
    :value(reason) => reason is not :blank
    :label(_) => true
    :preference | :parts | :url_spelling | :control_characters => false
  }

  is_worth_reading and recipient.moves_to_note and recipient.fields.has(:note)
}

// The details go after the most preferred note, since the recipient may not take a second one.
pub fn add_to_note(edit properties: List<Property>, losses: [Loss]) {
  // Every property keeps its place and all that it had.
  claim properties.size >= (old properties).size and every at, before in old properties {
    properties[at] == Property { ..before, value: properties[at].value }
      and starts_as(properties[at].value, before.value)
  }

  // The only field that may be added is a plain note.
  claim every at in (old properties).size..properties.size {
    properties[at].value is :note(_)
      and properties[at] == Property { value: properties[at].value }
      and any loss in losses { loss.is_in_note }
  }

  claim every kind: Kind {
    count_kind(properties, kind)
      == max(count_kind(old properties, kind), Int(is_needed_for(losses, kind)))
  } by {
    prove count_kind(properties[..(old properties).size], kind) == count_kind(old properties, kind)
  }

  lines = losses.filter(loss => loss.is_in_note).map(loss => "{loss.detail}")
  if lines.is_empty() { return }

  // A bare LF would merge with a CR at the end of the text before it, and a line break would be
  // lost.
  moved = lines.join("\r\n")
  for edit property in properties {
    if edit property.value is :note(text) {
      text.add("\r\n\r\n{moved}")
      return
    }
  }

  properties.push(Property { value: :note(moved) })
}

// Whether a value is the given one, or is that note with more after it.
pub spec fn starts_as(value: Value, given: Value) -> Bool {
  value == given
    or (given is :note(start) and value is :note(whole) and start.bytes.is_prefix_of(whole))
}

// Whether a card needs a field of this kind to hold the details that were moved.
pub spec fn is_needed_for(losses: [Loss], kind: Kind) -> Bool {
  kind is :note and any loss in losses { loss.is_in_note }
}
