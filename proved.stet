// Rules that compare two calls of `write`.

import ./cardwriter { Contact, Profile, write }
import ./src/expected { card_fields }
import ./src/planning { plan_card }
import ./src/reading { read_card }

// The 2.1 and 3.0 cards for one recipient are read back as the same properties, and have the same
// losses.
pub proof fn version_2_1_keeps_what_3_0_does(contact: Contact, recipient: Profile) {
  claim if write(contact, Profile { ..recipient, version: :v2_1 }) returns older
      and write(contact, Profile { ..recipient, version: :v3 }) returns newer
      and plan_card(contact.details, recipient, :favorite_only) returns plan {
    older.losses == newer.losses
      and read_card(older.text, :v2_1) == card_fields(plan.properties, :v2_1)
      and read_card(newer.text, :v3) == card_fields(plan.properties, :v3)
  }
}
