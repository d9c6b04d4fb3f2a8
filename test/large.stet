// Writes contacts far larger than any real one, and checks that all of each is accounted for.

import cardwriter { Address, Contact, Field, Name, Profile }

const phone_count = 100_000
const name_count = 100_000

fn main() {
  check_overflowing_contact()
  check_nameless_contact()
  check_encoded_contact()
  check_contact_with_faxes()
  check_pasted_contact()
}

fn check_overflowing_contact() {
  var contact = Contact.new("Ada"), recipient = Profile.standard(:v4)
  recipient.fields[:phone] = Field { max_values: 1 }
  recipient.moves_to_note = true
  for number in 0..phone_count { contact.add(:phone("{number}"), "Boat") }
  contact.add(:phone("favorite"), preference: 100)
  contact.add(:note("語,🦊".repeat(500_000)))

  card = cardwriter.write(contact, recipient)
  note = `語\,🦊`.repeat(500_000)
  moved = List.filled_by(phone_count, number => "Phone (Boat): {number}").join(`\n`)
  expected = [
    "BEGIN:VCARD",
    "VERSION:4.0",
    "FN:Ada",
    "TEL:favorite",
    "NOTE:{note}\\n\\n{moved}",
    "END:VCARD",
  ]
  if card.text.replace("\r\n ", "") != "{expected.join("\r\n")}\r\n" {
    panic("the card doesn't read back")
  }

  if card.text.lines().any(line => line.size > 75) { panic("a line is too long") }
  if card.losses.size != phone_count { panic("a loss wasn't reported") }
}

fn check_nameless_contact() {
  var contact = Contact.new("\u{200b}".repeat(500_000))
  for number in 0..name_count { contact.add(:name(Name { given: "{number}" })) }
  contact.add(:name(Name { given: "a\u{85}\u{2028}".repeat(500_000) }), preference: 100)

  card = cardwriter.write(contact, Profile { version: :v4 })
  name = `a\n\n`.repeat(500_000)
  if card.text.replace("\r\n ", "") != "BEGIN:VCARD\r\nVERSION:4.0\r\nFN:{name}\r\nEND:VCARD\r\n" {
    panic("the name doesn't read back")
  }

  if card.losses.size != contact.details.size { panic("a loss wasn't reported") }
}

fn check_encoded_contact() {
  var contact = Contact.new("語;: 🦊\n".repeat(200_000)), recipient = Profile.standard(:v2_1)
  recipient.fields[:phone] = Field { takes_custom_labels: true }
  for number in 0..phone_count { contact.add(:phone("{number}"), "Bö") }

  card = cardwriter.write(contact, recipient)
  encoding = "CHARSET=UTF-8;ENCODING=QUOTED-PRINTABLE"
  name = "=E8=AA=9E;=3A=20=F0=9F=A6=8A=0D=0A".repeat(200_000)
  var expected = "BEGIN:VCARD\r\nVERSION:2.1\r\nN;{encoding}:;{name.replace(";", `\;`)};;;\r\nFN;{encoding}:{name}\r\n"
  for number in 0..phone_count {
    group = "item{number + 1}"
    expected.add("{group}.TEL:{number}\r\n{group}.X-ABLabel;{encoding}:B=C3=B6\r\n")
  }

  if card.text.replace("=\r\n", "") != "{expected}END:VCARD\r\n" {
    panic("the 2.1 card doesn't read back")
  }

  if card.text.lines().any(line => line.size > 75) { panic("a line is too long") }
  if not card.losses.is_empty() { panic("something was lost") }
}

// Every other number is a fax, and there's room for all but one of them.
fn check_contact_with_faxes() {
  var contact = Contact.new("Ada"), recipient = Profile { version: :v4 }
  recipient.fields[:phone] = Field { max_values: phone_count, labels: [:fax] }
  contact.add(:phone("first"), "Fax ".repeat(500_000))
  for number in 0..phone_count {
    contact.add(:phone("{number}"), if number % 2 == 1 { "Fax" } else { "" })
  }

  card = cardwriter.write(contact, recipient)
  var expected = "BEGIN:VCARD\r\nVERSION:4.0\r\nFN:Ada\r\n"
  for number in 0..phone_count by 2 { expected.add("TEL:{number}\r\n") }
  expected.add("TEL;TYPE=fax:first\r\n")
  for number in 1..phone_count - 1 by 2 { expected.add("TEL;TYPE=fax:{number}\r\n") }
  if card.text != "{expected}END:VCARD\r\n" { panic("the faxes don't come last") }
  if card.losses.map(loss => Int(loss.position)) != [phone_count + 1] {
    panic("just the last fax should be lost")
  }
}

// It has shared lines with punctuated labels, and a box whose number comes after many blank lines.
fn check_pasted_contact() {
  var contact = Contact.new("Ada"), recipient = Profile.standard(:v4)
  recipient.fields[:address] = Field { takes_parts: false }
  recipient.broader_labels["Work/fax"] = [:voice, :fax]
  contact.add(:phone("first"), "{"Phone:\u{200e}/".repeat(500_000)}Fax #2")
  for number in 0..phone_count {
    contact.add(:phone("{number}"), if number % 2 == 1 { "Work/fax" } else { "Phone/fax:" })
  }

  contact.add(:address(Address { po_box: "{"\u{b}\u{c}".repeat(500_000)}12", city: "York" }))

  card = cardwriter.write(contact, recipient)
  var expected = "BEGIN:VCARD\r\nVERSION:4.0\r\nFN:Ada\r\nTEL;TYPE=voice,fax:first\r\n"
  for number in 0..phone_count { expected.add("TEL;TYPE=voice,fax:{number}\r\n") }
  expected.add("ADR:;;PO Box {`\n`.repeat(1_000_000)}12\\, York;;;;\r\nEND:VCARD\r\n")
  if card.text.replace("\r\n ", "") != expected { panic("the pasted contact doesn't read back") }
  if card.losses.size != phone_count + 2 { panic("each label and the joining should be reported") }
}
