// Finds a name to show for a contact that has no display name.

import ./contact { Kind, Value }
import ./ranking { Entry, has_no_repeats, is_preferred, most_preferred }
import ./syntax { Property }

// Returns none if there's a display name, or nothing that could stand in for one.
pub fn stand_in(entries: [Entry]) -> Property? {
  proved require has_no_repeats(entries)
  claim (result is not none) == (is_named(entries) and not has_visible(entries, :display_name))
  claim if result is some(property) { is_plain_name(property) and property.value.is_visible() }
  claim every entry in entries {
    if stands_in(entry, entries) {
      result is some(property) and is_display_name_for(property, entry.detail.value)
    }
  }

  if entries.any(entry => is_candidate(entry, :display_name)) { return none }
  entry = try (favorite(entries, :name) else favorite(entries, :organization))
  Property { value: :display_name(entry.detail.value.text()) }
}

fn favorite(entries: [Entry], kind: Kind) -> Entry? {
  proved require has_no_repeats(entries)
  claim (result is not none) == has_visible(entries, kind)
  claim if result is some(entry) { entries.has(entry) }
  claim every entry in entries { is_favorite(entry, entries, kind) == (result == entry) }

  most_preferred(entries.filter(entry => is_candidate(entry, kind)), 1).first()
}

fn is_candidate(entry: Entry, kind: Kind) -> Bool {
  entry.kind() == kind and not entry.detail.value.is_blank()
}

// Whether a contact has anything that says whose it is.
pub spec fn is_named(entries: [Entry]) -> Bool {
  has_visible(entries, :display_name)
    or has_visible(entries, :name)
    or has_visible(entries, :organization)
}

// Whether an entry should be shown in place of a display name.
pub spec fn stands_in(entry: Entry, entries: [Entry]) -> Bool {
  opaque

  not has_visible(entries, :display_name)
    and is_favorite(entry, entries, if has_visible(entries, :name) { :name } else { :organization })
}

pub spec fn has_visible(entries: [Entry], kind: Kind) -> Bool {
  any entry in entries { is_visible_as(entry, kind) }
}

spec fn is_favorite(entry: Entry, entries: [Entry], kind: Kind) -> Bool {
  is_visible_as(entry, kind) and every other in entries {
    if is_visible_as(other, kind) { not is_preferred(other, entry) }
  }
}

spec fn is_visible_as(entry: Entry, kind: Kind) -> Bool {
  entry.kind() == kind and entry.detail.value.is_visible()
}

pub spec fn is_display_name_for(property: Property, value: Value) -> Bool {
  is_plain_name(property) and property.value is :display_name(text) and text.bytes == value.joined()
}

spec fn is_plain_name(property: Property) -> Bool {
  property.value is :display_name(_) and property == Property { value: property.value }
}
