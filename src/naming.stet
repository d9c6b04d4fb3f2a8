// Finds a name to show for a contact that has no display name.

import ./contact { Kind }
import ./ranking { Entry, is_preferred }

// Whether a contact has anything that says whose it is.
pub spec fn is_named(entries: [Entry]) -> Bool {
  has_visible(entries, :display_name)
    or has_visible(entries, :name)
    or has_visible(entries, :organization)
}

// Whether an entry should be shown in place of a display name.
pub spec fn stands_in(entry: Entry, entries: [Entry]) -> Bool {
  opaque

  not has_visible(entries, :display_name)
    and is_favorite(entry, entries, if has_visible(entries, :name) { :name } else { :organization })
}

spec fn has_visible(entries: [Entry], kind: Kind) -> Bool {
  any entry in entries { is_visible_as(entry, kind) }
}

spec fn is_favorite(entry: Entry, entries: [Entry], kind: Kind) -> Bool {
  is_visible_as(entry, kind) and every other in entries {
    if is_visible_as(other, kind) { not is_preferred(other, entry) }
  }
}

spec fn is_visible_as(entry: Entry, kind: Kind) -> Bool {
  entry.kind() == kind and entry.detail.value.is_visible()
}
