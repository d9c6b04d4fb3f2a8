import cardwriter { Address, Contact, Field, Kind, Name, Organization, Profile, Version, write }
import ./helpers { body, lines_of, lost, taking }

test "parts are joined for a recipient that reads only one" {
  var ada = Contact.new("Ada"), recipient = Profile.standard(:v4)
  for _, edit field in recipient.fields { field.takes_parts = false }
  ada.add(:name(Name { prefix: "Lady", given: "Ada", family: "King" }))
  ada.add(:organization(Organization { name: "Engines", units: ["Research"] }))
  ada.add(:address(Address { street: "12 Mill Lane", city: "Ockham" }))
  ada.add(:address(Address { street: "The old mill" }))
  card = write(ada, recipient)
  expect body(card) == [
    "N:;Lady Ada King;;;",
    `ORG:Engines\, Research`,
    `ADR:;;12 Mill Lane\, Ockham;;;;`,
    "ADR:;;The old mill;;;;",
  ]

  expect lost(card) == [(1, :parts), (2, :parts), (3, :parts)]
}

test "a control character is left out and reported, but a line break or a tab is kept" {
  var ada = Contact.new("A\u{0}da")
  ada.add(:note("one\r\n\ttwo"))
  card = write(ada, Profile.standard(:v4))
  expect body(card) == ["NOTE:one\\n\ttwo"]
  expect lost(card) == [(0, :control_characters)]
}

test "a URL can't end the card" {
  var ada = Contact.new("Ada")
  ada.add(:url("https://example.org/\r\nEND:VCARD"))
  card = write(ada, Profile.standard(:v4))
  expect body(card) == ["URL:https://example.org/%0AEND:VCARD"]
  expect lost(card) == [(1, :url_spelling)]
}

test "Unicode's line breaks can't add a field" {
  var ada = Contact.new("Ada\u{2028}TEL:666")
  ada.add(:url("http://a.example/\u{2029}x"))
  ada.add(:note("a\u{85}b\r\u{2028}c"))
  card = write(ada, Profile.standard(:v4))
  expect lines_of(card) == [`FN:Ada\nTEL:666`, "URL:http://a.example/%0Ax", `NOTE:a\nb\n\nc`]
  expect lost(card) == [(1, :url_spelling)]
}

test "a line break in a custom label can't add a field" {
  var ada = Contact.new("Ada")
  ada.add(:phone("111"), "Boat{each("\u{85}", "\u{2028}", "\u{2029}")}TEL:666")
  card = write(ada, taking(:phone, Field { takes_custom_labels: true }))
  expect body(card) == ["item1.TEL:111", `item1.X-ABLabel:Boat\nTEL:666`]
  expect card.losses.is_empty()
}

test "a vertical tab or a form feed is one line break" {
  var ada = Contact.new("Ada")
  ada.add(:address(Address { street: "Flat 1\u{b}2 Mill Lane", city: "York" }))
  ada.add(:url("http://a.example/\u{b}x"))
  ada.add(:note("a\u{c}b\r\u{b}c"))
  card = write(ada, Profile.standard(:v4))
  expect body(card)
    == [`ADR:;;Flat 1\n2 Mill Lane;York;;;`, "URL:http://a.example/%0Ax", `NOTE:a\nb\n\nc`]
  expect lost(card) == [(2, :url_spelling)]
}

// A contact with this text in every label, and in every kind of value that has one.
fn ada_with_everywhere(text: Str) -> Contact {
  var ada = Contact { details: [] }
  ada.add(:display_name(text), text)
  ada.add(:name(Name { given: text, family: text }), text)
  ada.add(:nickname(text), text)
  ada.add(:organization(Organization { name: text, units: [text] }), text)
  ada.add(:job_title(text), text)
  ada.add(:phone(text), text)
  ada.add(:email(text), text)
  ada.add(:address(Address { po_box: text, street: text }), text)
  ada.add(:url(text), text)
  ada.add(:note(text), text)
  ada
}

test "every line break is written as an LF is, in every value and label" (
  field: Field,
  unsupported: List<Kind>,
  moves_to_note: Bool,
  version: Version,
) {
  var recipient = Profile { version, moves_to_note }
  for kind in Kind.all {
    if not unsupported.has(kind) { recipient.fields[kind] = field }
  }

  expected = write(ada_with_everywhere("Work\nfax"), recipient)
  for ending in ["\r\n", "\u{b}", "\u{c}", "\r", "\u{85}", "\u{2028}", "\u{2029}"] {
    card = write(ada_with_everywhere("Work{ending}fax"), recipient)
    expect card.text == expected.text and lost(card) == lost(expected)
  }
}

test "one detail can have several losses, which come in a fixed order" {
  var ada = Contact.new("Ada")
  ada.add(:address(Address { po_box: "12", street: "Mill\u{7} Lane", city: "York" }), "Office", 1)
  ada.add(:address(Address { street: "The old mill" }))
  card = write(ada, taking(:address, Field { labels: [:work], takes_parts: false }))
  expect lines_of(card)
    == ["FN:Ada", `ADR;TYPE=work:;;PO Box 12\, Mill Lane\, York;;;;`, "ADR:;;The old mill;;;;"]
  expect lost(card)
    == [(1, :control_characters), (1, :parts), (1, :label([:work])), (1, :preference)]
  expect not card.losses.any(loss => loss.is_in_note)
}
