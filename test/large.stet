// Writes a contact far larger than any real one, and checks that all of it is accounted for.

import cardwriter { Contact, Field, Profile }

const phone_count = 100_000

fn main() {
  var contact = Contact.new("Ada"), recipient = Profile.standard(:v4)
  recipient.fields[:phone] = Field { max_values: 1 }
  recipient.moves_to_note = true
  for number in 0..phone_count { contact.add(:phone("{number}"), "Boat") }
  contact.add(:phone("favorite"), preference: 100)
  contact.add(:note("語,🦊".repeat(500_000)))

  card = cardwriter.write(contact, recipient)
  note = `語\,🦊`.repeat(500_000)
  moved = List.filled_by(phone_count, number => "Phone (Boat): {number}").join(`\n`)
  expected = [
    "BEGIN:VCARD",
    "VERSION:4.0",
    "FN:Ada",
    "TEL:favorite",
    "NOTE:{note}\\n\\n{moved}",
    "END:VCARD",
  ]
  if card.text.replace("\r\n ", "") != "{expected.join("\r\n")}\r\n" {
    panic("the card doesn't read back")
  }

  if card.text.lines().any(line => line.size > 75) { panic("a line is too long") }
  if card.losses.size != phone_count { panic("a loss wasn't reported") }
}
