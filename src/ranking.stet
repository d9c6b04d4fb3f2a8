// Chooses which of the values that compete for a field are written.

part proofs/ranking

import ./contact { Detail, Kind }
import ./labels/faxes { means_fax }
import ./labels/glossary { Glossary }
import ./labels/terms { is_label_of_fax }
import ./profile { MaxValues, Profile }
import ./text/blanks { is_visible }

// A detail, with its position in the contact.
pub data Entry { position: Size, detail: Detail, is_fax: Bool }

pub fn Entry.new(position: Size, detail: Detail, glossary: Glossary) -> Entry {
  claim every recipient: Profile {
    if glossary.has_entries_of(recipient.broader_labels) {
      result == entry_of(position, detail, recipient)
    }
  }

  is_fax = detail.value is :phone(_) and means_fax(detail.label, glossary) and detail.has_label()
  Entry { position, detail, is_fax }
}

pub fn Entry.kind(self) -> Kind { @detail.value.kind() }

const unstated_preference = 101

// Returns the most preferred entries, up to the limit, with the best first.
pub fn most_preferred(entries: [Entry], limit: MaxValues?) -> List<Entry> {
  // Every place is filled, and only by the entries that were offered.
  claim result.size == min(entries.size, limit else entries.size)
  claim every kept in result { entries.has(kept) }

  // No entry is left out in favor of one that is less preferred.
  claim every entry in entries {
    result.has(entry) or every kept in result { not is_preferred(entry, kept) }
  }

  // The favorite comes first.
  claim every entry in entries {
    result.first() is some(best) and not is_preferred(entry, best)
  }

  // An entry is kept exactly if the places aren't used up by more preferred ones.
  claim if has_no_repeats(entries) {
    every entry in entries { result.has(entry) == (rank(entry, entries) < result.size) }
  }

  var ranked = entries.sorted_by(
    entry => (Int(entry.detail.preference else unstated_preference), entry.is_fax, entry.position)
  )
  prove if has_no_repeats(entries) {
    every at, entry in ranked { rank(entry, entries) == at }
  } by {
    ranks_are_indexes(entries, ranked)
  }

  if limit is some(count) { ranked.truncate(count) }
  ranked
}

// A lower number wins, and any number beats none. Of two that tie, a fax gives way to one that
// isn't, and otherwise the earlier wins.
pub spec fn is_preferred(entry: Entry, other: Entry) -> Bool {
  match (entry.detail.preference, other.detail.preference) {
    (some(mine), some(theirs)) if mine != theirs => mine < theirs
    (some(_), none) => true
    (none, some(_)) => false
    _ if entry.is_fax != other.is_fax => other.is_fax
    else => entry.position < other.position
  }
}

// How many entries are more preferred than this one.
pub spec fn rank(entry: Entry, entries: [Entry]) -> Int {
  entries.count(other => is_preferred(other, entry))
}

pub spec fn has_no_repeats(entries: [Entry]) -> Bool {
  entries.all_distinct(entry => entry.position)
}

pub spec fn entries_of(details: [Detail], recipient: Profile) -> [Entry] {
  opaque

  claim result.size == details.size
  claim every position, detail in details {
    result[position] == entry_of(position, detail, recipient)
  }

  range_list(0, details.size).map(position => entry_of(position, details[position], recipient))
}

pub spec fn entry_of(position: Size, detail: Detail, recipient: Profile) -> Entry {
  is_fax = detail.value is :phone(_)
    and is_visible(detail.label)
    and is_label_of_fax(detail.label, recipient.broader_labels)
  Entry { position, detail, is_fax }
}

// The entries that compete for a kind's fields.
pub spec fn rivals(kind: Kind, entries: [Entry], recipient: Profile) -> [Entry] {
  entries.filter(entry => entry.kind() == kind and recipient.can_take(entry.detail.value))
}

// How many values of a kind should be written.
pub spec fn places(kind: Kind, entries: [Entry], recipient: Profile) -> Int {
  opaque

  recipient.room_for(kind, rivals(kind, entries, recipient).size)
}

// Whether an entry should be written.
pub spec fn survives(entry: Entry, entries: [Entry], recipient: Profile) -> Bool {
  opaque

  recipient.can_take(entry.detail.value)
    and rank(entry, rivals(entry.kind(), entries, recipient))
      < places(entry.kind(), entries, recipient)
}
