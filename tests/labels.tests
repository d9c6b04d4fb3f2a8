import cardwriter { Address, Contact, Field, Profile, write }
import ./helpers { body, lines_of, lost, taking }

fn ada_with_labels() -> Contact {
  var ada = Contact.new("Ada")
  ada.add(:phone("111"), "Work fax")
  ada.add(:phone("222"), "iPhone")
  ada.add(:phone("333"), "Boat; aft\ncabin")
  ada.add(:phone("444"), " ")
  ada
}

test "a label that is broadened or dropped is reported" {
  card = write(ada_with_labels(), Profile.standard(each(:v3, :v4)))
  expect body(card) == ["TEL;TYPE=cell:222", "TEL:333", "TEL:444", "TEL;TYPE=work,fax:111"]
  expect lost(card) == [(2, :label([:cell])), (3, :label([]))]
}

test "a recipient that takes custom labels loses none" {
  field = Field { labels: [:work, :fax, :cell], takes_custom_labels: true }
  card = write(ada_with_labels(), taking(:phone, field))
  expect card.losses.is_empty()
  expect body(card) == [
    "item1.TEL;TYPE=cell:222",
    "item1.X-ABLabel:iPhone",
    "item2.TEL:333",
    `item2.X-ABLabel:Boat\; aft\ncabin`,
    "TEL:444",
    "TEL;TYPE=work,fax:111",
  ]
}

test "a profile can say what the caller's own labels fall under" {
  var ada = Contact.new("Ada"), recipient = Profile.standard(:v4)
  ada.add(:email("ada@example.org"), "Büro")
  recipient.broader_labels["büro"] = [:work]
  card = write(ada, recipient)
  expect body(card) == ["EMAIL;TYPE=work:ada@example.org"]
  expect lost(card) == [(1, :label([:work]))]
}

test "a private office isn't a home" {
  var ada = Contact.new("Ada")
  ada.add(:phone("111"), "Private office")
  card = write(ada, taking(:phone, Field { labels: [:home] }))
  expect body(card) == ["TEL:111"]
  expect lost(card) == [(1, :label([]))]
  expect body(write(ada, Profile.standard(:v4))) == ["TEL;TYPE=work:111"]
}

test "a fax isn't a number to call" {
  var ada = Contact.new("Ada")
  ada.add(:phone("111"), "Landline fax")
  ada.add(:phone("222"), "Mobile fax")
  expect body(write(ada, taking(:phone, Field { labels: [:voice] }))) == ["TEL:111", "TEL:222"]
  card = write(ada, Profile.standard(:v4))
  expect body(card) == ["TEL;TYPE=fax:111", "TEL;TYPE=cell,fax:222"]
  expect lost(card) == [(1, :label([:fax]))]
}

test "a warehouse isn't a home" {
  var ada = Contact.new("Ada")
  ada.add(:address(Address { street: "1 Dock Road" }), "Warehouse")
  card = write(ada, Profile.standard(:v4))
  expect lines_of(card) == ["FN:Ada", "ADR:;;1 Dock Road;;;;"]
  expect lost(card) == [(1, :label([]))]
}

test "the profile's broader label overrides the guess beside a custom label too" {
  var ada = Contact.new("Ada")
  var recipient = taking(:phone, Field { labels: [:home, :work], takes_custom_labels: true })
  recipient.broader_labels["Desk"] = [:home]
  ada.add(:phone("111"), "Desk")
  card = write(ada, recipient)
  expect lines_of(card) == ["FN:Ada", "item1.TEL;TYPE=home:111", "item1.X-ABLabel:Desk"]
  expect card.losses.is_empty()
}

test "a guess can misread a label, and the profile can correct it" {
  var ada = Contact.new("Ada"), recipient = Profile.standard(:v3)
  ada.add(:phone("111"), "Car company")
  expect body(write(ada, recipient)) == ["TEL;TYPE=car,work:111"]
  recipient.broader_labels["Car company"] = [:work]
  expect body(write(ada, recipient)) == ["TEL;TYPE=work:111"]
}

test "an entry matches however a label is capitalized, trimmed or composed, but not respaced" {
  var ada = Contact.new("Ada"), recipient = taking(:phone, Field { labels: [:cell, :home] })
  recipient.broader_labels["Work fax"] = [:cell]
  recipient.broader_labels["B\u{fc}ro"] = [:home]
  ada.add(:phone("111"), " work FAX ")
  ada.add(:phone("222"), "Work  fax")
  ada.add(:phone("333"), "Bu\u{308}ro")
  card = write(ada, recipient)
  expect lines_of(card) == ["FN:Ada", "TEL;TYPE=cell:111", "TEL;TYPE=home:333", "TEL:222"]
  expect lost(card) == [(1, :label([:cell])), (2, :label([])), (3, :label([:home]))]
  expect not card.losses.any(loss => loss.is_in_note)
}
