import cardwriter { Contact, Field, Name, Organization, Profile, write }
import ./helpers { lines_of, lost, taking }

test "a structured name stands in for a display name, even if the recipient takes none" {
  var ada = Contact { details: [] }
  ada.add(:name(Name { prefix: "Dr.", given: "Ada", family: "Byron" }))
  ada.add(:phone("555 0100"))
  card = write(ada, taking(:phone, Field {}, :v3))
  lines = lines_of(card)
  expect lines[..2].sorted() == ["FN:Dr. Ada Byron", "N:;;;;"] and lines[2..] == ["TEL:555 0100"]
  expect lost(card) == [(0, :value(:unsupported))]
}

test "the most preferred structured name stands in for a blank one, before any organization" {
  var ada = Contact.new(each(" ", "\u{200b}"))
  ada.add(:organization(Organization { name: "Acme" }), preference: 1)
  ada.add(:name(Name { given: "Ada", family: "Byron" }))
  ada.add(:name(Name { given: "Ada", family: "Lovelace" }), preference: 2)
  card = write(ada, Profile.standard(:v4))
  expect lines_of(card) == ["FN:Ada Lovelace", "N:Lovelace;Ada;;;", "ORG;PREF=1:Acme"]
  expect lost(card) == [(0, :value(:blank)), (2, :value(:outranked))]
}

test "a company's card has its name, without its label" {
  var acme = Contact { details: [] }
  acme.add(:organization(Organization { name: "Acme, Inc.", units: ["Sales"] }), "Work")
  card = write(acme, Profile.standard(:v4))
  expect lines_of(card) == [`FN:Acme\, Inc.\, Sales`, `ORG;TYPE=work:Acme\, Inc.;Sales`]
  expect card.losses.is_empty()
}

test "a number doesn't stand in for a name" {
  var nobody = Contact { details: [] }
  nobody.add(:phone("111"))
  card = write(nobody, Profile.standard(:v4))
  expect lines_of(card) == ["FN:", "TEL:111"]
  expect card.losses.is_empty()
}

test "a name that stands in is still moved to the note" {
  var ada = Contact { details: [] }, recipient = taking(:note, Field {})
  recipient.moves_to_note = true
  ada.add(:name(Name { given: "Ada", family: "Byron" }), "Birth name")
  card = write(ada, recipient)
  expect lines_of(card) == ["FN:Ada Byron", "NOTE:Name (Birth name): Ada Byron"]
  expect lost(card) == [(0, :value(:unsupported))] and card.losses[0].is_in_note
}

test "an invisible name or part isn't shown" {
  var acme = Contact { details: [] }
  acme.add(:name(Name { given: "\u{2060}" }), preference: 1)
  acme.add(:organization(Organization { name: "\u{200e}", units: ["Sales"] }))
  card = write(acme, Profile.standard(:v4))
  expect lines_of(card) == ["FN:Sales", "ORG:\u{200e};Sales"]
  expect lost(card) == [(0, :value(:blank))]
}

test "a nickname doesn't stand in for a name" {
  var addy = Contact { details: [] }
  addy.add(:nickname("Addy"))
  card = write(addy, taking(:nickname, Field {}, :v2_1))
  expect lines_of(card) == ["FN:", "N:;;;;", "X-NICKNAME:Addy"]
  expect card.losses.is_empty()
}
