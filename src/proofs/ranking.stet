// Lemmas about an entry's rank.

part of ranking

proof fn ranks_are_indexes(entries: [Entry], ranked: [Entry]) {
  require has_no_repeats(entries) and is_permutation(ranked, entries)
  require every at in 0..ranked.size {
    every before in 0..at { not is_preferred(ranked[at], ranked[before]) }
  }

  claim every at, entry in ranked { rank(entry, entries) == at }

  permutation_distinct(ranked, entries, each => each.position)
  prove every at, entry in ranked { rank(entry, entries) == at } by {
    prove rank(entry, ranked[..at]) == at
  }
}

pub proof fn survivors_come_first(entries: [Entry], recipient: Profile) {
  claim every kept in entries {
    every other in entries {
      if survives(kept, entries, recipient)
          and other.kind() == kept.kind()
          and recipient.can_take(other.detail.value)
          and is_preferred(other, kept) {
        survives(other, entries, recipient)
      }
    }
  }
}
