// Chooses which of the values that compete for a field are written.

import ./contact { Detail, Kind }
import ./profile { MaxValues }

// A detail, with its position in the contact.
pub data Entry { position: Size, detail: Detail }

pub fn Entry.kind(self) -> Kind { @detail.value.kind() }

const unstated_preference = 101

// Returns the most preferred entries, up to the limit, with the best first.
pub fn most_preferred(entries: [Entry], limit: MaxValues?) -> List<Entry> {
  // Every place is filled, and only by the entries that were offered.
  claim result.size == min(entries.size, limit else entries.size)
  claim every kept in result { entries.has(kept) }

  // No entry is left out in favor of one that is less preferred.
  claim every entry in entries {
    result.has(entry) or every kept in result { not is_preferred(entry, kept) }
  }

  // The favorite comes first.
  claim every entry in entries {
    result.first() is some(best) and not is_preferred(entry, best)
  }

  var ranked = entries.sorted_by(
    entry => (Int(entry.detail.preference else unstated_preference), entry.position)
  )
  if limit is some(count) { ranked.truncate(count) }
  ranked
}

// A lower number wins, and any number beats none. Of two that tie, the earlier wins.
pub spec fn is_preferred(entry: Entry, other: Entry) -> Bool {
  match (entry.detail.preference, other.detail.preference) {
    (some(mine), some(theirs)) if mine != theirs => mine < theirs
    (some(_), none) => true
    (none, some(_)) => false
    else => entry.position < other.position
  }
}
