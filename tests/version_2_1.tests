import cardwriter { Card, Contact, Date, Field, Name, Organization, Profile, write }
import ./helpers { lost, taking }

// The lines between a card's version and its end, just as they're written.
fn raw_lines(card: Card) -> List<Text> {
  opened = card.text.strip_prefix("BEGIN:VCARD\r\nVERSION:2.1\r\n") else panic("it isn't 2.1")
  inside = opened.strip_suffix("\r\nEND:VCARD\r\n") else panic("it isn't ended")
  inside.split_text("\r\n").map(line => copy line)
}

test "labels are bare words, and a value with no parts has no escapes" {
  var ada = Contact.new("Ada Byron, MD")
  ada.add(:name(Name { given: "Ada", family: "Byron", suffix: "MD" }))
  ada.add(:nickname("Addy"))
  ada.add(:phone("555 0101"), "Work fax", preference: 2)
  ada.add(:phone("555 0102,,7;1"), "Mobile", preference: 1)
  ada.add(:birthday(Date { year: 1815, month: 12, day: 10 }))
  card = write(ada, Profile.standard(:v2_1))
  expect raw_lines(card) == [
    "FN:Ada Byron, MD",
    "N:Byron;Ada;;;MD",
    "TEL;CELL;PREF:555 0102,,7;1",
    "TEL;WORK;FAX:555 0101",
    "BDAY:18151210",
  ]

  expect lost(card) == [(2, :value(:unsupported)), (3, :preference)]
}

test "a value beyond ASCII is encoded" {
  var jose = Contact { details: [] }
  jose.add(:name(Name { given: "Jos\u{e9}", family: "N\u{fa}\u{f1}ez" }))
  card = write(jose, Profile.standard(:v2_1))
  expect card.losses.is_empty()
  expect raw_lines(card) == [
    "FN;CHARSET=UTF-8;ENCODING=QUOTED-PRINTABLE:Jos=C3=A9=20N=C3=BA=C3=B1ez",
    "N;CHARSET=UTF-8;ENCODING=QUOTED-PRINTABLE:N=C3=BA=C3=B1ez;Jos=C3=A9;;;",
  ]
}

test "a contact with no name has an empty FN and an empty N" {
  var nobody = Contact { details: [] }
  nobody.add(:phone("111"))
  card = write(nobody, Profile.standard(:v2_1))
  expect raw_lines(card) == ["FN:", "N:;;;;", "TEL:111"] and card.losses.is_empty()
}

test "a company is listed under its display name, which is escaped only in N" {
  var firm = Contact { details: [] }
  firm.add(:organization(Organization { name: `A;B, Inc.\`, units: ["Sales"] }))
  card = write(firm, Profile.standard(:v2_1))
  expect card.losses.is_empty()
  expect raw_lines(card)
    == [`N:;A\;B, Inc.\\, Sales;;;`, `FN:A;B, Inc.\, Sales`, `ORG:A\;B, Inc.\\;Sales`]
}

test "N has the text of the first FN, without its label or its mark" {
  var ada = Contact.new("Lady King")
  ada.add(:display_name("Ada"), "Work", preference: 1)
  ada.add(:name(Name { family: "Byron" }))
  card = write(ada, taking(:display_name, Field { labels: [:work], takes_preference: true }, :v2_1))
  expect raw_lines(card) == ["N:;Ada;;;", "FN;WORK;PREF:Ada", "FN:Lady King"]
  expect lost(card) == [(2, :value(:unsupported))]
}

test "a long value is broken between whole characters" {
  var ada = Contact.new("Ada")
  ada.add(:note("語".repeat(12)))
  card = write(ada, Profile.standard(:v2_1))
  expect card.losses.is_empty()
  expect raw_lines(card) == [
    "N:;Ada;;;",
    "FN:Ada",
    "NOTE;CHARSET=UTF-8;ENCODING=QUOTED-PRINTABLE:=E8=AA=9E=E8=AA=9E=E8=AA=9E=",
    "=E8=AA=9E=E8=AA=9E=E8=AA=9E=E8=AA=9E=E8=AA=9E=E8=AA=9E=E8=AA=9E=E8=AA=9E=",
    "=E8=AA=9E",
  ]
}

test "an ASCII value is encoded if it's too long for a line, or ends with an equals sign" {
  var ada = Contact.new("Ada")
  for note in ["x".repeat(70), "x".repeat(71), "a=b", "a="] { ada.add(:note(note)) }
  card = write(ada, Profile.standard(:v2_1))
  expect card.losses.is_empty()
  expect raw_lines(card) == [
    "N:;Ada;;;",
    "FN:Ada",
    "NOTE:{"x".repeat(70)}",
    "NOTE;CHARSET=UTF-8;ENCODING=QUOTED-PRINTABLE:{"x".repeat(29)}=",
    "x".repeat(42),
    "NOTE:a=b",
    "NOTE;CHARSET=UTF-8;ENCODING=QUOTED-PRINTABLE:a=3D",
  ]
}

test "a note can't end the card, and still takes moved details" {
  var ada = Contact.new("Ada")
  ada.add(:note("Hi\u{2028}END:VCARD"))
  ada.add(:anniversary(Date { year: 2001, month: 6, day: 2 }))
  card = write(ada, Profile { ..Profile.standard(:v2_1), moves_to_note: true })
  expect lost(card) == [(2, :value(:unsupported))] and card.losses[0].is_in_note
  expect raw_lines(card) == [
    "N:;Ada;;;",
    "FN:Ada",
    "NOTE;CHARSET=UTF-8;ENCODING=QUOTED-PRINTABLE:Hi=0D=0AEND=3AVCARD=0D=0A=0D=",
    "=0AAnniversary=3A=202=20June=202001",
  ]
}

test "nicknames, anniversaries and custom labels are extensions" {
  var ada = Contact.new("Ada")
  var recipient = taking(:phone, Field { takes_custom_labels: true }, :v2_1)
  recipient.fields[:nickname] = Field {}
  recipient.fields[:url] = Field {}
  recipient.fields[:anniversary] = Field {}
  recipient.takes_dates_without_year = true
  ada.add(:nickname("Addy"))
  ada.add(:phone("111"), "B\u{fc}ro")
  ada.add(:url(`http://a.example/\x`))
  ada.add(:anniversary(Date { month: 6, day: 2 }))
  card = write(ada, recipient)
  expect lost(card) == [(3, :url_spelling)]
  expect raw_lines(card) == [
    "N:;Ada;;;",
    "FN:Ada",
    "X-NICKNAME:Addy",
    "item1.TEL:111",
    "item1.X-ABLabel;CHARSET=UTF-8;ENCODING=QUOTED-PRINTABLE:B=C3=BCro",
    "URL:http://a.example/%5Cx",
    "X-ANNIVERSARY:--0602",
  ]
}

test "labels are never broken, even if they leave no room for the value" {
  var ada = Contact.new("Ada")
  ada.add(:phone("\u{ff11}"), "home work voice cell fax pager video car", preference: 1)
  card = write(ada, Profile.standard(:v2_1))
  expect card.losses.is_empty()
  expect raw_lines(card) == [
    "N:;Ada;;;",
    "FN:Ada",
    "TEL;HOME;WORK;VOICE;CELL;FAX;PAGER;VIDEO;CAR;PREF;CHARSET=UTF-8;ENCODING=QUOTED-PRINTABLE:=",
    "=EF=BC=91",
  ]
}

test "the standard profile is that of 3.0 without nicknames" {
  var expected = Profile { ..Profile.standard(:v3), version: :v2_1 }
  _ = expected.fields.swap_remove(:nickname)
  expect Profile.standard(:v2_1) == expected
}

test "the card that README.md shows" {
  var jose = Contact.new("José")
  jose.add(:phone("555 0101"), label: "Work fax", preference: 1)
  jose.add(:note("Gate code: 1234\nRing twice"))
  expect raw_lines(write(jose, Profile.standard(:v2_1))) == [
    "N;CHARSET=UTF-8;ENCODING=QUOTED-PRINTABLE:;Jos=C3=A9;;;",
    "FN;CHARSET=UTF-8;ENCODING=QUOTED-PRINTABLE:Jos=C3=A9",
    "TEL;WORK;FAX;PREF:555 0101",
    "NOTE;CHARSET=UTF-8;ENCODING=QUOTED-PRINTABLE:Gate=20code=3A=201234=0D=0ARi=",
    "ng=20twice",
  ]
}
