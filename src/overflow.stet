// Keeps what a recipient has no field for in the card's note, where a person can still read it.

import ./contact { Value }
import ./losses { Loss, Lost }
import ./profile { Profile }
import ./syntax { Property }

pub fn goes_in_note(lost: Lost, recipient: Profile) -> Bool {
  is_worth_reading = match lost {
    :value(reason) => reason is not :blank
    :label(_) => true
    :preference | :parts | :url_spelling | :control_characters => false
  }

  is_worth_reading and recipient.moves_to_note and recipient.fields.has(:note)
}

// The details go after the most preferred note, since the recipient may not take a second one.
pub fn add_to_note(edit properties: List<Property>, losses: [Loss]) {
  // Every value is still there, and the only field that may be added is a note.
  claim every property in old properties { has_value(properties, property.value) }
  claim every property in properties {
    (old properties).has(property)
      or (property.value is :note(_) and any loss in losses { loss.is_in_note })
  }

  lines = losses.filter(loss => loss.is_in_note).map(loss => "{loss.detail}")
  if lines.is_empty() { return }

  // A bare LF would merge with a CR at the end of the text before it, and a line break would be
  // lost.
  moved = lines.join("\r\n")
  for edit property in properties {
    if edit property.value is :note(text) {
      text.add("\r\n\r\n{moved}")
      return
    }
  }

  properties.push(Property { value: :note(moved) })
}

// Whether some property has this value. A note may have more after it.
pub spec fn has_value(properties: [Property], value: Value) -> Bool {
  any property in properties {
    property.value == value
      or (value is :note(start)
        and property.value is :note(whole)
        and start.bytes.is_prefix_of(whole))
  }
}
