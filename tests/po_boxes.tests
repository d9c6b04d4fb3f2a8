// In an address that's joined into one text, a box's bare number would read as a house number.

import cardwriter { Address, Card, Contact, Field, Profile, write }
import ./helpers { body, lost, taking }

fn card_for(po_box: Str, recipient: Profile) -> Card {
  var ada = Contact.new("Ada")
  ada.add(:address(Address { po_box, street: "Mill Lane", city: "York" }))
  write(ada, recipient)
}

test "a box's number is named for a recipient that takes no parts" {
  card = card_for("12", taking(:address, Field { takes_parts: false }))
  expect body(card) == [`ADR:;;PO Box 12\, Mill Lane\, York;;;;`]
  expect lost(card) == [(1, :parts)]
}

test "any other box stays as typed" {
  card = card_for("Postfach 12", taking(:address, Field { takes_parts: false }))
  expect body(card) == [`ADR:;;Postfach 12\, Mill Lane\, York;;;;`]
  expect lost(card) == [(1, :parts)]
}

test "an address that keeps its parts has its box as typed" {
  card = card_for("12", Profile.standard(:v4))
  expect body(card) == ["ADR:12;;Mill Lane;York;;;"]
  expect card.losses.is_empty()
}

test "a box's number is named in the note and in a printed loss" {
  card = card_for("12", Profile { ..taking(:note, Field {}), moves_to_note: true })
  expect body(card) == [`NOTE:Address: PO Box 12\, Mill Lane\, York`]
  expect lost(card) == [(1, :value(:unsupported))] and card.losses[0].is_in_note
  expect "{card.losses[0]}".starts_with("Address: PO Box 12, Mill Lane, York")
}
