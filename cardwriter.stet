// Writes a contact as a vCard for a described recipient, and lists what that recipient will lose.

pub module

import ./src/contact as contacts
import ./src/escaping { is_printable }
import ./src/expected { card_fields }
import ./src/folding { is_well_folded, split_lines, unfolded }
import ./src/labels
import ./src/losses { is_left_out }
import ./src/planning
import ./src/profile
import ./src/ranking { Entry }
import ./src/reading { read_card }
import ./src/rules { is_one_card_for, is_written }
import ./src/syntax

pub type Contact = contacts.Contact
pub type Detail = contacts.Detail
pub type Value = contacts.Value
pub type Kind = contacts.Kind
pub type Preference = contacts.Preference
pub type Name = contacts.Name
pub type Organization = contacts.Organization
pub type Address = contacts.Address
pub type Date = contacts.Date

pub type Profile = profile.Profile
pub type Field = profile.Field
pub type MaxValues = profile.MaxValues
pub type Label = labels.Label
pub type Version = syntax.Version

pub type Loss = losses.Loss
pub type Lost = losses.Lost
pub type Reason = losses.Reason

// The text is ready to save as a .vcf file. The losses are in the order of the contact's details.
pub data Card { text: Text, losses: List<Loss> }

// Writes as much of a contact as the recipient can take, and reports the rest.
pub fn write(contact: Contact, recipient: Profile) -> Card {
  spec fields = read_card(result.text)

  // Every detail can be read back from the text, or is reported.
  claim every position, detail in contact.details {
    is_left_out(result.losses, position)
      or is_written(Entry { position, detail }, fields, result.losses, recipient.version)
  }

  claim every loss in result.losses { contact.details.get(loss.position) == loss.detail }

  // The text is one card with exactly the chosen fields, whatever the contact's texts hold.
  claim fields
    == card_fields(planning.plan_card(contact.details, recipient).properties, recipient.version)
  claim is_one_card_for(recipient, fields)
  claim every line in split_lines(unfolded(result.text)) { is_printable(line) }

  // No line has more than 75 bytes, or part of a character.
  claim is_well_folded(result.text)

  plan = planning.plan_card(contact.details, recipient)
  proof rules.makes_one_card(plan.properties, recipient)
  prove every position, detail in contact.details {
    is_left_out(plan.losses, position)
      or is_written(
        Entry { position, detail },
        card_fields(plan.properties, recipient.version),
        plan.losses,
        recipient.version,
      )
  } by {
    rules.written_in_card(
      Entry { position, detail },
      plan.properties,
      plan.losses,
      recipient.version,
    )
  }

  Card { text: syntax.card_text(plan.properties, recipient.version), losses: plan.losses }
}
