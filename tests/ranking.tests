import cardwriter { Contact, Date, Field, Name, Profile, write }
import ./helpers { body, lines_of, lost, taking }

fn ada_with_preferences() -> Contact {
  var ada = Contact.new("Ada")
  ada.add(:phone("111"))
  ada.add(:phone("222"), preference: 100)
  ada.add(:phone("333"), preference: 2)
  ada.add(:phone("444"), preference: 2)
  ada
}

test "the most preferred value survives, and the earlier wins a tie" {
  card = write(ada_with_preferences(), taking(:phone, Field { max_values: 1 }))
  expect body(card) == ["TEL:333"]
  expect lost(card) == [(1, :value(:outranked)), (2, :value(:outranked)), (4, :value(:outranked))]
}

test "a recipient with room for three gets the best three" {
  card =
    write(ada_with_preferences(), taking(:phone, Field { max_values: 3, takes_preference: true }))
  expect body(card) == ["TEL;PREF=2:333", "TEL;PREF=2:444", "TEL;PREF=100:222"]
  expect lost(card) == [(1, :value(:outranked))]
}

test "values are written from the most preferred to those with no preference" {
  card = write(ada_with_preferences(), taking(:phone, Field {}))
  expect body(card) == ["TEL:333", "TEL:444", "TEL:222", "TEL:111"]
  expect lost(card) == [(2, :preference), (3, :preference), (4, :preference)]
}

test "vCard 4.0 keeps every preference" {
  card = write(ada_with_preferences(), Profile.standard(:v4))
  expect body(card) == ["TEL;PREF=2:333", "TEL;PREF=2:444", "TEL;PREF=100:222", "TEL:111"]
  expect card.losses.is_empty()
}

test "vCard 3.0 marks only the favorite" {
  card = write(ada_with_preferences(), Profile.standard(:v3))
  expect body(card) == ["TEL;TYPE=pref:333", "TEL:444", "TEL:222", "TEL:111"]
  expect lost(card) == [(2, :preference), (4, :preference)]
}

test "a recipient that supports nothing still gets one display name" {
  var ada = Contact.new("Lady Lovelace")
  ada.add(:display_name("Ada"), preference: 1)
  ada.add(:email("ada@example.org"))
  card = write(ada, Profile { version: :v4 })
  expect card.text == "BEGIN:VCARD\r\nVERSION:4.0\r\nFN:Ada\r\nEND:VCARD\r\n"
  expect lost(card) == [(0, :value(:outranked)), (2, :value(:unsupported))]
}

test "a blank value doesn't push out a real one" {
  var ada = Contact.new("Ada")
  ada.add(:phone(each("", " \n", "\u{a0}\u{0}")), preference: 1)
  ada.add(:phone("111"))
  card = write(ada, taking(:phone, Field { max_values: 1 }))
  expect body(card) == ["TEL:111"]
  expect lost(card) == [(1, :value(:blank))]
}

test "an invisible value doesn't push out a real one, which keeps its own invisible characters" {
  var ada = Contact.new("Ada"), recipient = taking(:phone, Field { max_values: 1 })
  recipient.fields[:note] = Field {}
  recipient.moves_to_note = true
  ada.add(:phone("\u{202a}\u{202c}"), preference: 1)
  ada.add(:phone("\u{202a}555 0100\u{202c}"), "\u{feff}")
  card = write(ada, recipient)
  expect lines_of(card) == ["FN:Ada", "TEL:\u{202a}555 0100\u{202c}"]
  expect lost(card) == [(1, :value(:blank))] and not card.losses[0].is_in_note
}

test "a card has one structured name, whatever the profile says" {
  var ada = Contact.new("Ada")
  ada.add(:name(Name { family: "Byron" }))
  ada.add(:name(Name { family: "King" }), preference: 1)
  card = write(ada, taking(:name, Field { max_values: 5 }))
  expect body(card) == ["N:King;;;;"]
  expect lost(card) == [(1, :value(:outranked))]
}

test "no year is made up for a recipient that needs one" {
  var ada = Contact.new("Ada")
  ada.add(:birthday(Date { month: 12, day: 10 }))
  card = write(ada, Profile.standard(:v3))
  expect body(card).is_empty()
  expect lost(card) == [(1, :value(:needs_year))]
}

test "a birthday that lacks a year gives way to the next, whatever that one's label says" {
  var ada = Contact.new("Ada")
  ada.add(:birthday(Date { month: 4, day: 3 }), preference: 1)
  ada.add(:birthday(Date { year: 1990, month: 2, day: 1 }), "Daughter")
  card = write(ada, Profile.standard(:v3))
  expect lines_of(card) == ["N:;;;;", "FN:Ada", "BDAY:1990-02-01"]
  expect lost(card) == [(1, :value(:needs_year)), (2, :label([]))]
  expect not card.losses.any(loss => loss.is_in_note)
}

test "a duplicate takes a place of its own" {
  var ada = Contact.new("Ada")
  for number in ["111", "111", "222"] { ada.add(:phone(number)) }
  card = write(ada, taking(:phone, Field { max_values: 2 }))
  expect lines_of(card) == ["FN:Ada", "TEL:111", "TEL:111"]
  expect lost(card) == [(3, :value(:outranked))] and not card.losses[0].is_in_note
}
