// Writes a contact for a simple phone, and shows what the phone will lose.

import cardwriter { Contact, Date, Field, Name, Profile }

fn main() {
  var ada = Contact.new("Ada Lovelace")
  ada.add(:name(Name { given: "Ada", family: "Lovelace" }))
  ada.add(:name(Name { given: "Ada", family: "Byron" }), label: "Birth name")
  ada.add(:phone("+44 20 7946 0001"), label: "Office")
  ada.add(:phone("+44 7700 900002"), label: "iPhone", preference: 1)
  ada.add(:birthday(Date { year: 1815, month: 12, day: 10 }))

  var phone = Profile { version: :v3, moves_to_note: true }
  phone.fields[:name] = Field {}
  phone.fields[:phone] = Field { max_values: 1, labels: [:home, :work, :cell] }
  phone.fields[:note] = Field { max_values: 1 }

  card = cardwriter.write(ada, phone)
  Console.print(card.text)
  for loss in card.losses { Console.print("{loss}") }
}
