// The standard labels, and how they relate to each other.

// A label that address books share. Its name is written as a value of the TYPE parameter.
pub type Label =
  | home
  | work
  | voice
  | cell
  | fax
  | pager
  | text
  | video
  | textphone
  | car
  | iphone
  | main
  | postal
  | parcel
  | other

pub table broader(label: Label) -> Label? {
  :iphone or :car => :cell
  :cell           => :voice
  _               => none
}

pub fn is_calling(label: Label) -> Bool { label is :voice | :cell | :car | :iphone }

// Whether a label names a use other than spoken calls.
pub fn is_silent(label: Label) -> Bool { label is :fax | :pager | :text | :textphone }

// A mobile is taken to be for spoken calls, but a mobile fax isn't.
pub fn takes_calls(meanings: [Label]) -> Bool {
  meanings.has(:voice)
    or (meanings.any(meaning => is_calling(meaning))
      and not meanings.any(meaning => is_silent(meaning)))
}
