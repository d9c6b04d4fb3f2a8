import cardwriter { Card, Contact, Date, Name, Profile, write }
import ./helpers { lost }

// The lines between a card's version and its end, just as they're written.
fn raw_lines(card: Card) -> List<Text> {
  opened = card.text.strip_prefix("BEGIN:VCARD\r\nVERSION:2.1\r\n") else panic("it isn't 2.1")
  inside = opened.strip_suffix("\r\nEND:VCARD\r\n") else panic("it isn't ended")
  inside.split_text("\r\n").map(line => copy line)
}

test "labels are bare words, and a value with no parts has no escapes" {
  var ada = Contact.new("Ada Byron, MD")
  ada.add(:name(Name { given: "Ada", family: "Byron", suffix: "MD" }))
  ada.add(:nickname("Addy"))
  ada.add(:phone("555 0101"), "Work fax", preference: 2)
  ada.add(:phone("555 0102,,7;1"), "Mobile", preference: 1)
  ada.add(:birthday(Date { year: 1815, month: 12, day: 10 }))
  card = write(ada, Profile.standard(:v2_1))
  expect raw_lines(card) == [
    "FN:Ada Byron, MD",
    "N:Byron;Ada;;;MD",
    "TEL;CELL;PREF:555 0102,,7;1",
    "TEL;WORK;FAX:555 0101",
    "BDAY:18151210",
  ]

  expect lost(card) == [(2, :value(:unsupported)), (3, :preference)]
}

test "a value beyond ASCII is encoded" {
  var jose = Contact { details: [] }
  jose.add(:name(Name { given: "Jos\u{e9}", family: "N\u{fa}\u{f1}ez" }))
  card = write(jose, Profile.standard(:v2_1))
  expect card.losses.is_empty()
  expect raw_lines(card) == [
    "FN;CHARSET=UTF-8;ENCODING=QUOTED-PRINTABLE:Jos=C3=A9=20N=C3=BA=C3=B1ez",
    "N;CHARSET=UTF-8;ENCODING=QUOTED-PRINTABLE:N=C3=BA=C3=B1ez;Jos=C3=A9;;;",
  ]
}

test "a contact with no name has an empty FN and an empty N" {
  var nobody = Contact { details: [] }
  nobody.add(:phone("111"))
  card = write(nobody, Profile.standard(:v2_1))
  expect raw_lines(card) == ["FN:", "N:;;;;", "TEL:111"] and card.losses.is_empty()
}

test "the standard profile is that of 3.0 without nicknames" {
  var expected = Profile { ..Profile.standard(:v3), version: :v2_1 }
  _ = expected.fields.swap_remove(:nickname)
  expect Profile.standard(:v2_1) == expected
}
