// Keeps what a recipient has no field for in the card's note, where a person can still read it.

import ./contact { Kind, Value }
import ./expected { count_kind }
import ./losses { Loss, Lost }
import ./profile { Profile }
import ./syntax { Property }
import ./text/containing { includes_all, includes_around, includes_inner, join_includes }

pub fn goes_in_note(lost: Lost, recipient: Profile) -> Bool {
  claim result == belongs_in_note(lost, recipient)

  is_worth_reading = match lost {
    :value(reason) => reason is not :blank
    :label(_) => true
    :preference | :parts | :url_spelling | :control_characters => false
  }

  is_worth_reading and recipient.moves_to_note and recipient.fields.has(:note)
}

// The details go after the most preferred note, since the recipient may not take a second one.
pub fn add_to_note(edit properties: List<Property>, losses: [Loss]) {
  // Every property keeps its place and all that it had.
  claim properties.size >= (old properties).size and every at, before in old properties {
    properties[at] == Property { ..before, value: properties[at].value }
      and starts_as(properties[at].value, before.value)
  }

  // The only field that may be added is a plain note.
  claim every at in (old properties).size..properties.size {
    properties[at].value is :note(_)
      and properties[at] == Property { value: properties[at].value }
      and has_moved(losses)
  }

  claim every kind: Kind {
    count_kind(properties, kind)
      == max(count_kind(old properties, kind), Int(is_needed_for(losses, kind)))
  }

  // A note then has each detail that's said to be in it. If there's none, nothing changes.
  claim if has_moved(losses) {
    any property in properties { is_note_of(property, losses) }
  } else {
    properties == old properties
  }

  moved = moved_text(losses) else return
  for edit property in properties {
    if edit property.value is :note(text) {
      proof holds_after(text.bytes + "\r\n\r\n", moved, losses)
      text.add("\r\n\r\n{moved}")
      return
    }
  }

  properties.push(Property { value: :note(moved) })
}

// A line for each detail that goes in the note, if any does.
fn moved_text(losses: [Loss]) -> Text? {
  claim (result is not none) == has_moved(losses)
  claim if result is some(text) { holds_moved(text, losses) }

  moved = losses.filter(loss => loss.is_in_note)
  if moved.is_empty() { return none }
  lines = moved.map(loss => loss.detail.text())

  // A bare LF would merge with a CR at the end of the text before it, and a line break would be
  // lost.
  joined = lines.join("\r\n")
  proof join_includes(lines.map(line => line.bytes), "\r\n")
  prove every at, loss in moved { includes_all(joined, loss.detail.readable_texts()) } by {
    includes_inner(joined, lines[at], loss.detail.readable_texts())
  }

  joined
}

proof fn holds_after(front: [u8], moved: [u8], losses: [Loss]) {
  require holds_moved(moved, losses)
  claim holds_moved(front + moved, losses)

  prove every loss in losses {
    if loss.is_in_note { includes_all(front + moved, loss.detail.readable_texts()) }
  } by {
    includes_around(front, moved, [], loss.detail.readable_texts())
  }
}

pub spec fn belongs_in_note(lost: Lost, recipient: Profile) -> Bool {
  recipient.moves_to_note
    and recipient.supports(:note)
    and lost is :label(_) | :value(_)
    and lost != :value(:blank)
}

pub spec fn has_moved(losses: [Loss]) -> Bool {
  any loss in losses { loss.is_in_note }
}

pub spec fn is_note_of(property: Property, losses: [Loss]) -> Bool {
  property.value is :note(text) and holds_moved(text, losses)
}

spec fn holds_moved(text: [u8], losses: [Loss]) -> Bool {
  opaque

  every loss in losses {
    if loss.is_in_note { includes_all(text, loss.detail.readable_texts()) }
  }
}

// Whether a value is the given one, or is that note with more after it.
pub spec fn starts_as(value: Value, given: Value) -> Bool {
  value == given
    or (given is :note(start) and value is :note(whole) and start.bytes.is_prefix_of(whole))
}

// Whether a card needs a field of this kind to hold the details that were moved.
pub spec fn is_needed_for(losses: [Loss], kind: Kind) -> Bool {
  kind is :note and has_moved(losses)
}
