// The report of what a recipient won't get.

import ./contact { Detail }
import ./labels/standard { Label }

pub data Loss {
  position: Size,  // This is the detail's index in the contact's `details`.
  detail: Detail,
  lost: Lost,
  is_in_note: Bool,  // Whether what was lost can still be read in the card's note.
}

pub type Lost =
  | value(Reason)       // The detail has no field of its own in the card.
  | label(List<Label>)  // Its label was replaced by these, or dropped if there are none.
  | preference          // It has no mark of how much it's preferred.
  | parts               // Its parts were joined into one text.
  | url_spelling        // A backslash or a line break in a URL was percent-encoded.
  | control_characters  // Characters that no card can hold were left out of its value or label.

pub table Reason | explanation: Str {
  blank          | "it is blank"
  unsupported    | "the recipient has no such field"
  needs_year     | "the recipient needs a year"
  outranked      | "the recipient has no room for another"
}

// Explains a loss to a person, with the detail's value in it.
pub Loss is Shown {
  fn text(self) -> Text {
    "{@detail} - {@lost.explanation()}{if @is_in_note { " (kept in the note)" } else { "" }}"
  }
}

// Says what was lost, without any of the contact's own text.
pub fn Lost.explanation(self) -> Text {
  match self {
    :value(reason) => reason.explanation
    :label([]) => "its label was dropped"
    :label(written) => "its label became {written.map(label => label.name).join(", ")}"
    :preference => "its preference isn't marked"
    :parts => "its parts were joined into one text"
    :url_spelling => "a backslash or a line break was percent-encoded"
    :control_characters => "control characters were removed"
  }
}

pub spec fn is_reported(losses: [Loss], position: Int, lost: Lost) -> Bool {
  any loss in losses { loss.position == position and loss.lost == lost }
}

pub spec fn is_left_out(losses: [Loss], position: Int) -> Bool {
  any loss in losses { loss.position == position and loss.lost is :value(_) }
}
