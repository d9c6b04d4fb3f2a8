import cardwriter { Address, Contact, Field, Profile, write }
import ./helpers { ada_with_phones, body, lines_of, lost, taking }

const mixed_labels: List<Text> = ["Work fax", "iPhone", "Boat; aft\ncabin", " "]

test "a label that is broadened or dropped is reported" {
  card = write(ada_with_phones(mixed_labels), Profile.standard(each(:v3, :v4)))
  expect body(card) == ["TEL;TYPE=cell:222", "TEL:333", "TEL:444", "TEL;TYPE=work,fax:111"]
  expect lost(card) == [(2, :label([:cell])), (3, :label([]))]
}

test "a recipient that takes custom labels loses none" {
  field = Field { labels: [:work, :fax, :cell], takes_custom_labels: true }
  card = write(ada_with_phones(mixed_labels), taking(:phone, field))
  expect card.losses.is_empty()
  expect body(card) == [
    "item1.TEL;TYPE=cell:222",
    "item1.X-ABLabel:iPhone",
    "item2.TEL:333",
    `item2.X-ABLabel:Boat\; aft\ncabin`,
    "TEL:444",
    "TEL;TYPE=work,fax:111",
  ]
}

test "a profile can say what the caller's own labels fall under" {
  var ada = Contact.new("Ada"), recipient = Profile.standard(:v4)
  ada.add(:email("ada@example.org"), "Büro")
  recipient.broader_labels["büro"] = [:work]
  card = write(ada, recipient)
  expect body(card) == ["EMAIL;TYPE=work:ada@example.org"]
  expect lost(card) == [(1, :label([:work]))]
}

test "a private office isn't a home" {
  ada = ada_with_phones(["Private office"])
  card = write(ada, taking(:phone, Field { labels: [:home] }))
  expect body(card) == ["TEL:111"]
  expect lost(card) == [(1, :label([]))]
  expect body(write(ada, Profile.standard(:v4))) == ["TEL;TYPE=work:111"]
}

test "a fax isn't a number to call" {
  ada = ada_with_phones(["Landline fax", "Mobile fax"])
  expect body(write(ada, taking(:phone, Field { labels: [:voice] }))) == ["TEL:111", "TEL:222"]
  card = write(ada, Profile.standard(:v4))
  expect body(card) == ["TEL;TYPE=fax:111", "TEL;TYPE=cell,fax:222"]
  expect lost(card) == [(1, :label([:fax]))]
}

test "a warehouse isn't a home" {
  var ada = Contact.new("Ada")
  ada.add(:address(Address { street: "1 Dock Road" }), "Warehouse")
  card = write(ada, Profile.standard(:v4))
  expect lines_of(card) == ["FN:Ada", "ADR:;;1 Dock Road;;;;"]
  expect lost(card) == [(1, :label([]))]
}

test "the profile's broader label overrides the guess beside a custom label too" {
  var recipient = taking(:phone, Field { labels: [:home, :work], takes_custom_labels: true })
  recipient.broader_labels["Desk"] = [:home]
  card = write(ada_with_phones(["Desk"]), recipient)
  expect lines_of(card) == ["FN:Ada", "item1.TEL;TYPE=home:111", "item1.X-ABLabel:Desk"]
  expect card.losses.is_empty()
}

test "a guess can misread a label, and the profile can correct it" {
  ada = ada_with_phones(["Car company"])
  var recipient = Profile.standard(:v3)
  expect body(write(ada, recipient)) == ["TEL;TYPE=car,work:111"]
  recipient.broader_labels["Car company"] = [:work]
  expect body(write(ada, recipient)) == ["TEL;TYPE=work:111"]
}

test "an entry matches however a label is capitalized, trimmed or composed, but not respaced" {
  var recipient = taking(:phone, Field { labels: [:cell, :home] })
  recipient.broader_labels["Work fax"] = [:cell]
  recipient.broader_labels["B\u{fc}ro"] = [:home]
  card = write(ada_with_phones([" work FAX ", "Work  fax", "Bu\u{308}ro"]), recipient)
  expect lines_of(card) == ["FN:Ada", "TEL;TYPE=cell:111", "TEL;TYPE=home:333", "TEL:222"]
  expect lost(card) == [(1, :label([:cell])), (2, :label([])), (3, :label([:home]))]
  expect not card.losses.any(loss => loss.is_in_note)
}
