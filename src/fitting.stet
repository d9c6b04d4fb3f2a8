// Finds the nearest representation of one detail, in the field that it has been given.

import ./contact { Address, Name, Organization, Preference, Value }
import ./escaping { url_value, writable }
import ./labels { Glossary }
import ./losses { Lost }
import ./profile { Field }
import ./ranking { Entry }
import ./syntax { Property, Version }

// An entry, the property that stands for it, and whatever that leaves out.
pub data Fitted { entry: Entry, property: Property, lost: List<Lost> = [] }

// Whether the property has the entry's value, unless it says that the parts were joined.
pub spec fn Fitted.is_faithful(self) -> Bool {
  @property.value.kind() == @entry.kind()
    and (@property.value == @entry.detail.value or @lost.has(:parts))
    and every lost in @lost { lost is not :value(_) }
}

// Where a value stands among those of its kind that are written.
pub type Place = only | first | later

pub fn place_of(index: Int, count: Int) -> Place {
  if count == 1 { :only } else if index == 0 { :first } else { :later }
}

pub fn fit(
  entry: Entry,
  place: Place,
  field: Field,
  version: Version,
  glossary: Glossary,
) -> Fitted {
  claim result.entry == entry and result.is_faithful()

  detail = entry.detail
  var fitted = Fitted { entry, property: Property { value: detail.value } }
  if detail.has_unwritable() { fitted.lost.push(:control_characters) }
  if not field.takes_parts { fitted.join_parts() }
  if detail.value is :url(url) and url_value(url) != writable(url) {
    fitted.lost.push(:url_spelling)
  }

  if detail.has_label() { fitted.add_label(detail.label, field, glossary) }
  if detail.preference is some(preference) {
    fitted.add_preference(preference, place, field, version)
  }

  fitted
}

fn Fitted.join_parts(edit self) {
  text = "{@property.value}"
  joined: Value = match @property.value {
    :name(_) => :name(Name { given: text })
    :organization(_) => :organization(Organization { name: text })
    :address(_) => :address(Address { street: text })
    else => return
  }

  if joined != @property.value { @lost.push(:parts) }
  @property.value = joined
}

fn Fitted.add_label(edit self, label: Str, field: Field, glossary: Glossary) {
  nearest = glossary.nearest(label, field.labels)
  @property.labels = nearest.labels
  if nearest.is_exact { return }
  if field.takes_custom_labels {
    @property.custom_label = label
  } else {
    @lost.push(:label(nearest.labels))
  }
}

fn Fitted.add_preference(
  edit self,
  preference: Preference,
  place: Place,
  field: Field,
  version: Version,
) {
  // vCard 3.0 has no degrees of preference, so it can only mark the favorite.
  if field.takes_preference and (version is :v4 or place is not :later) {
    @property.preference = preference
  } else if place is not :only {
    @lost.push(:preference)
  }
}
