// Writes a contact as a vCard for a described recipient, and lists what that recipient will lose.

pub module

import ./src/contact as contacts
import ./src/syntax

pub type Contact = contacts.Contact
pub type Detail = contacts.Detail
pub type Value = contacts.Value
pub type Kind = contacts.Kind
pub type Name = contacts.Name
pub type Organization = contacts.Organization
pub type Address = contacts.Address
pub type Date = contacts.Date

pub type Version = syntax.Version

pub fn write(contact: Contact, version: Version) -> Text {
  syntax.card_text(contact.details.map(detail => syntax.Property { value: detail.value }), version)
}
