// The report of what a recipient won't get.

import ./contact { Detail }
import ./labels { Label }

pub data Loss {
  position: Size,  // This is the detail's index in the contact's `details`.
  detail: Detail,
  lost: Lost,
  is_in_note: Bool,  // Whether what was lost can still be read in the card's note.
}

pub type Lost =
  | value(Reason)  // The detail has no field of its own in the card.
  | label(List<Label>)  // Its label was replaced by these, or dropped if there are none.
  | preference  // Only its order among the values of its kind shows how much it's preferred.
  | parts  // Its parts were joined into one text.
  | url_spelling  // A backslash or a line break in a URL was percent-encoded.
  | control_characters  // Characters that no card can hold were left out of its value or label.

pub table Reason | explanation: Str {
  blank          | "it is blank"
  unsupported    | "the recipient has no such field"
  needs_year     | "the recipient needs a year"
  outranked      | "the recipient has no room for another"
}
