// Writes a contact as a vCard for a described recipient, and lists what that recipient will lose.

pub module

import ./src/contact as contacts
import ./src/labels
import ./src/losses
import ./src/planning
import ./src/profile
import ./src/syntax

pub type Contact = contacts.Contact
pub type Detail = contacts.Detail
pub type Value = contacts.Value
pub type Kind = contacts.Kind
pub type Preference = contacts.Preference
pub type Name = contacts.Name
pub type Organization = contacts.Organization
pub type Address = contacts.Address
pub type Date = contacts.Date

pub type Profile = profile.Profile
pub type Field = profile.Field
pub type MaxValues = profile.MaxValues
pub type Label = labels.Label
pub type Version = syntax.Version

pub type Loss = losses.Loss
pub type Lost = losses.Lost
pub type Reason = losses.Reason

// The text is ready to save as a .vcf file. The losses are in the order of the contact's details.
pub data Card { text: Text, losses: List<Loss> }

// Writes as much of a contact as the recipient can take, and reports the rest.
pub fn write(contact: Contact, recipient: Profile) -> Card {
  plan = planning.plan_card(contact.details, recipient)
  Card { text: syntax.card_text(plan.properties, recipient.version), losses: plan.losses }
}
