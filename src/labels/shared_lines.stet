// A shared line takes both spoken calls and something silent, such as faxes.

import ./standard { Label, is_calling, is_silent }
import ./terms { labels_are_silent_not_calling }

// Whether a line with these meanings takes both spoken calls and something silent.
pub fn is_shared(readings: [List<Label>]) -> Bool {
  readings.any(meanings => takes_calls(meanings))
    and readings.any(meanings => meanings.any(meaning => is_silent(meaning)))
}

// A mobile is taken to be for spoken calls, but a mobile fax isn't.
pub fn takes_calls(meanings: [Label]) -> Bool {
  meanings.has(:voice)
    or (meanings.any(meaning => is_calling(meaning))
      and not meanings.any(meaning => is_silent(meaning)))
}

// Whether a number with these labels looks as if it took no calls.
pub fn has_silent_label_and_no_calling_one(labels: [Label]) -> Bool {
  claim result == labels_are_silent_not_calling(labels)

  labels.any(label => is_silent(label)) and not labels.any(label => is_calling(label))
}
