import cardwriter { Contact, Date, Field, Name, Profile, write }
import ./helpers { body, lines_of, lost, taking }

fn basic_phone() -> Profile {
  var recipient = taking(:phone, Field { max_values: 1 })
  recipient.fields[:note] = Field { max_values: 1 }
  recipient.moves_to_note = true
  recipient
}

fn ada_with_too_much() -> Contact {
  var ada = Contact.new("Ada")
  ada.add(:phone("111"), "Boat")
  ada.add(:phone("222"))
  ada.add(:name(Name { given: "Ada", family: "Byron" }), "Birth name")
  ada.add(:birthday(Date { month: 12, day: 10 }))
  ada.add(:email(""))
  ada
}

test "lost values and labels go in a new note, and are still reported" {
  card = write(ada_with_too_much(), basic_phone())
  expect body(card) == [
    "TEL:111",
    `NOTE:Phone (Boat): 111\nPhone: 222\nName (Birth name): Ada Byron\nBirthday: 10 December`,
  ]

  expect card.losses.map(loss => loss.is_in_note) == [true, true, true, true, false]
}

test "they follow the contact's most preferred note, and don't replace it" {
  var ada = Contact.new("Ada")
  ada.add(:note("Likes horses"))
  ada.add(:note("Call after six"), preference: 1)
  expect body(write(ada, basic_phone())) == [`NOTE:Call after six\n\nNote: Likes horses`]
}

test "nothing is moved without both permission and a note field" {
  var recipient = basic_phone()
  if each(true, false) {
    recipient.moves_to_note = false
  } else {
    _ = recipient.fields.swap_remove(:note)
  }

  card = write(ada_with_too_much(), recipient)
  expect body(card) == ["TEL:111"]
  expect card.losses.size == 5 and not card.losses.any(loss => loss.is_in_note)
}

test "a control character that the note can't hold is reported" {
  var ada = Contact.new("Ada")
  ada.add(:nickname("Bi\u{7}rd"))
  card = write(ada, basic_phone())
  expect body(card) == ["NOTE:Nickname: Bird"]
  expect lost(card) == [(1, :value(:unsupported)), (1, :control_characters)]
}

test "a text that ends in a lone CR keeps that line break" {
  var ada = Contact.new("Ada")
  for text in ["a\r", "b\r", "c"] { ada.add(:note(text)) }
  expect body(write(ada, basic_phone())) == [`NOTE:a\n\n\nNote: b\n\nNote: c`]
}

test "with room for several notes, only the most preferred one gets the moved details" {
  var ada = Contact.new("Ada"), recipient = basic_phone()
  recipient.fields[:note] = Field {}
  ada.add(:note("Likes horses"))
  ada.add(:note("Call after six"), preference: 1)
  ada.add(:nickname("Bird"))
  expect body(write(ada, recipient))
    == [`NOTE:Call after six\n\nNickname: Bird`, "NOTE:Likes horses"]
}

test "a note whose own label is lost appears twice" {
  var ada = Contact.new("Ada")
  ada.add(:note("Likes horses"), "Hobby")
  card = write(ada, Profile { ..taking(:note, Field {}), moves_to_note: true })
  expect lines_of(card) == ["FN:Ada", `NOTE:Likes horses\n\nNote (Hobby): Likes horses`]
  expect lost(card) == [(1, :label([]))] and card.losses[0].is_in_note
}
