fn ada_with_every_kind() -> Contact {
  var ada = Contact.new("Ada Lovelace")
  ada.add(:name(Name {
    prefix: "Lady",
    given: "Augusta",
    middle: "Ada",
    family: "King",
    suffix: "I",
  }))

  ada.add(:nickname("Bird, Enchantress"))
  ada.add(:organization(Organization { name: "Engines; Ltd", units: ["Research", "Notes"] }))
  ada.add(:job_title("Analyst"))
  ada.add(:phone("+44 20 7946 0001"))
  ada.add(:email("ada@example.org"))
  ada.add(:address(Address {
    po_box: "Box 1",
    apartment: "Flat 2",
    street: "12 Mill Lane",
    city: "Ockham",
    region: "Surrey",
    postal_code: "GU23",
    country: "UK",
  }))

  ada.add(:url("https://example.org/a,b"))
  ada.add(:birthday(Date { year: 1815, month: 12, day: 10 }))
  ada.add(:anniversary(Date { month: 7, day: 8 }))
  ada.add(:note("Met in 1833.\nLikes horses."))
  ada
}

test "every kind of value is written as vCard 4.0" {
  card = write(ada_with_every_kind(), Profile.standard(:v4))
  expect card.losses.is_empty()
  expect card.text.split_text("\r\n") == [
    "BEGIN:VCARD",
    "VERSION:4.0",
    "FN:Ada Lovelace",
    "N:King;Augusta;Ada;Lady;I",
    `NICKNAME:Bird\, Enchantress`,
    `ORG:Engines\; Ltd;Research;Notes`,
    "TITLE:Analyst",
    "TEL:+44 20 7946 0001",
    "EMAIL:ada@example.org",
    "ADR:Box 1;Flat 2;12 Mill Lane;Ockham;Surrey;GU23;UK",
    "URL:https://example.org/a,b",
    "BDAY:18151210",
    "ANNIVERSARY:--0708",
    `NOTE:Met in 1833.\nLikes horses.`,
    "END:VCARD",
    "",
  ]
}

test "vCard 3.0 has dashes in its dates, and an extension for an anniversary" {
  lines =
    write(ada_with_every_kind(), Profile { ..Profile.standard(:v4), version: :v3 }).text.lines()
  expect lines.has("BDAY:1815-12-10") and lines.has("X-ANNIVERSARY:--07-08")
}

test "a card has the fields that its version requires, even if they're empty" {
  nobody = Contact { details: [] }
  expect write(nobody, Profile { version: :v3 }).text
    == "BEGIN:VCARD\r\nVERSION:3.0\r\nFN:\r\nN:;;;;\r\nEND:VCARD\r\n"
  expect write(nobody, Profile { version: :v4 }).text
    == "BEGIN:VCARD\r\nVERSION:4.0\r\nFN:\r\nEND:VCARD\r\n"
}

test "every kind of value has its own title in the note" {
  var ada = ada_with_every_kind(), recipient = Profile { version: :v4, moves_to_note: true }
  recipient.fields[:note] = Field { max_values: 1 }
  ada.add(:display_name("Ada"), preference: 1)
  ada.add(:note("Call after six"), preference: 1)
  note = write(ada, recipient).text.replace("\r\n ", "").lines()[3]
  expect note.split_text(`\n`) == [
    "NOTE:Call after six",
    "",
    "Display name: Ada Lovelace",
    "Name: Lady Augusta Ada King I",
    `Nickname: Bird\, Enchantress`,
    `Organization: Engines\; Ltd\, Research\, Notes`,
    "Job title: Analyst",
    "Phone: +44 20 7946 0001",
    "Email: ada@example.org",
    `Address: Box 1\, Flat 2\, 12 Mill Lane\, Ockham\, Surrey\, GU23\, UK`,
    `URL: https://example.org/a\,b`,
    "Birthday: 10 December 1815",
    "Anniversary: 8 July",
    "Note: Met in 1833.",
    "Likes horses.",
  ]
}
