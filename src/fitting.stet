// Finds the nearest representation of one detail, in the field that it has been given.

import ./contact { Address, Name, Organization, Preference, Value }
import ./labels/choosing { nearest_match }
import ./labels/glossary { Glossary }
import ./labels/standard { Label }
import ./labels/terms { are_broader, hides_calls, says_the_same }
import ./losses { Lost }
import ./profile { Field }
import ./ranking { Entry }
import ./syntax { Property, Version }
import ./text/blanks { is_visible }
import ./text/cleaning { writable }
import ./text/containing { includes_all }
import ./text/urls { url_value }

// An entry, the property that stands for it, and whatever that leaves out.
pub data Fitted { entry: Entry, property: Property, lost: List<Lost> = [] }

// Whether the property has the entry's value and label, apart from what it says is lost.
pub spec fn Fitted.is_faithful(self) -> Bool {
  @property.value.kind() == @entry.kind()
    and (@property.value == @entry.detail.value
      or (@lost.has(:parts) and is_joined_from(@property.value, @entry.detail.value)))
    and (not @entry.detail.loses_characters() or @lost.has(:control_characters))
    and (not @entry.detail.value.is_respelled() or @lost.has(:url_spelling))
    and (keeps_label(@property, @entry.detail.label) or @lost.has(:label(@property.labels)))
    and every lost in @lost { lost is not :value(_) }
}

// Whether one part of a value has all the parts of the given one.
pub spec fn is_joined_from(value: Value, given: Value) -> Bool {
  opaque

  value is :name(Name { given: text, .. })
      | :organization(Organization { name: text, .. })
      | :address(Address { street: text, .. })
    and includes_all(text, given.readable_texts())
}

pub spec fn keeps_label(property: Property, typed: Str) -> Bool {
  if property.custom_label is some(custom) {
    custom == typed
  } else {
    are_as_typed(property.labels, typed)
  }
}

pub spec fn are_as_typed(labels: [Label], typed: Str) -> Bool {
  if is_visible(typed) { says_the_same(labels, typed) } else { labels.is_empty() }
}

// Whether labels say nothing of a detail that its typed label doesn't, such as that a shared line
// takes no calls.
pub spec fn follow_from(
  labels: [Label],
  typed: Str,
  broader_labels: Map<Text, List<Label>>,
) -> Bool {
  opaque

  (are_as_typed(labels, typed)
      or (is_visible(typed) and are_broader(labels, typed, broader_labels)))
    and not hides_calls(labels, typed, broader_labels)
}

// Whether a property uses only what a recipient's field takes.
pub spec fn suits(property: Property, field: Field) -> Bool {
  (property.custom_label is none or field.takes_custom_labels)
    and (property.preference is none or field.takes_preference)
    and every label in property.labels { field.labels.has(label) }
}

// Where a value ranks among those of its kind that are written.
pub type Place = only | first | later

pub fn place_of(index: Int, count: Int) -> Place {
  if count == 1 { :only } else if index == 0 { :first } else { :later }
}

// How a card shows preference. It's all that a plan depends on of its version.
pub type Marking = favorite_only | by_degree

pub table marking_of(version: Version) -> Marking {
  :v2_1 or :v3 => :favorite_only
  :v4          => :by_degree
}

pub fn fit(
  entry: Entry,
  place: Place,
  field: Field,
  marking: Marking,
  glossary: Glossary,
) -> Fitted {
  claim result.entry == entry and result.is_faithful()
  claim suits(result.property, field)
  claim if field.takes_parts { result.property.value == entry.detail.value }
  claim if entry.detail.value is :name(_) and entry.detail.value.is_visible() {
    result.property.value.is_visible()
  }

  claim every broader_labels: Map<Text, List<Label>> {
    if glossary.has_entries_of(broader_labels) {
      follow_from(result.property.labels, entry.detail.label, broader_labels)
    }
  }

  detail = entry.detail
  var fitted = Fitted { entry, property: Property { value: detail.value } }
  if detail.has_unwritable() { fitted.lost.push(:control_characters) }
  if not field.takes_parts { fitted.join_parts() }
  if detail.value is :url(url) and url_value(url) != writable(url) {
    fitted.lost.push(:url_spelling)
  }

  if detail.has_label() { fitted.add_label(detail.label, field, glossary) }
  if detail.preference is some(preference) {
    fitted.add_preference(preference, place, field, marking)
  }

  fitted
}

fn Fitted.join_parts(edit self) {
  text = "{@property.value}"
  joined: Value = match @property.value {
    :name(_) => :name(Name { given: text })
    :organization(_) => :organization(Organization { name: text })
    :address(_) => :address(Address { street: text })
    else => return
  }

  if joined != @property.value { @lost.push(:parts) }
  @property.value = joined
}

fn Fitted.add_label(edit self, label: Str, field: Field, glossary: Glossary) {
  nearest = nearest_match(label, field.labels, glossary)
  @property.labels = nearest.labels
  if nearest.is_exact { return }
  if field.takes_custom_labels {
    @property.custom_label = label
  } else {
    @lost.push(:label(nearest.labels))
  }
}

fn Fitted.add_preference(
  edit self,
  preference: Preference,
  place: Place,
  field: Field,
  marking: Marking,
) {
  if field.takes_preference and (marking is :by_degree or place is not :later) {
    @property.preference = preference
  } else if place is not :only {
    @lost.push(:preference)
  }
}
