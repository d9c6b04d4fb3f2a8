// In an address that's joined into one text, a box's bare number would read as a house number.

import cardwriter { Address, Contact, Field, Profile, Version, write }
import ./helpers { body, lost, taking }
import ./reader { read_card }

fn ada_with_box(po_box: Str) -> Contact {
  var ada = Contact.new("Ada")
  ada.add(:address(Address { po_box, street: "Mill Lane", city: "York" }))
  ada
}

test "a box's number is named for a recipient that takes no parts" {
  card = write(ada_with_box("12"), taking(:address, Field { takes_parts: false }))
  expect body(card) == [`ADR:;;PO Box 12\, Mill Lane\, York;;;;`]
  expect lost(card) == [(1, :parts)]
}

test "any other box stays as typed" {
  card = write(ada_with_box("Postfach 12"), taking(:address, Field { takes_parts: false }))
  expect body(card) == [`ADR:;;Postfach 12\, Mill Lane\, York;;;;`]
  expect lost(card) == [(1, :parts)]
}

test "an address that keeps its parts has its box as typed" {
  card = write(ada_with_box("12"), Profile.standard(:v4))
  expect body(card) == ["ADR:12;;Mill Lane;York;;;"]
  expect card.losses.is_empty()
}

test "a box's number is named in the note and in a printed loss" {
  card = write(ada_with_box("12"), Profile { ..taking(:note, Field {}), moves_to_note: true })
  expect body(card) == [`NOTE:Address: PO Box 12\, Mill Lane\, York`]
  expect lost(card) == [(1, :value(:unsupported))] and card.losses[0].is_in_note
  expect "{card.losses[0]}".starts_with("Address: PO Box 12, Mill Lane, York")
}

// What may come before a box's first visible character, and how a reader gets it back.
table Blank | typed: Str | read: Str {
  space     | " "        | " "
  no_break  | "\u{a0}"   | "\u{a0}"
  new_line  | "\u{b}"    | "\n"
  control   | "\u{1}"    | ""
  invisible | "\u{200e}" | "\u{200e}"
}

table Start   | text: Str | prefix: Str {
  lowest      | "0"       | "PO Box "
  highest     | "9"       | "PO Box "
  below       | "/"       | ""
  above       | ":"       | ""
  word        | "Box "    | ""
  wide_digit  | "１"      | ""
  soft_hyphen | "\u{ad}"  | ""
}

test "wherever an address is joined, its box is named just if it starts with a digit" (
  blanks: List<Blank>,
  start: Start,
  version: Version,
) {
  typed = "{blanks.map(blank => blank.typed).join("")}{start.text}7a"
  read = "{start.prefix}{blanks.map(blank => blank.read).join("")}{start.text}7a, Mill Lane, York"

  joined = write(ada_with_box(typed), taking(:address, Field { takes_parts: false }, version))
  expect read_card(joined.text).last()?.parts == ["", "", read, "", "", "", ""]
  expect "{joined.losses[0]}".starts_with("Address: {start.prefix}{typed}, Mill Lane, York - ")

  moved =
    write(ada_with_box(typed), Profile { ..taking(:note, Field {}, version), moves_to_note: true })
  expect read_card(moved.text).last()?.parts == ["Address: {read}"]
}
