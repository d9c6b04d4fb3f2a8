// Which labels an entry in the profile's `broader_labels` matches, and what it overrides.

import cardwriter { Contact, Field, Profile, write }
import ../helpers { ada_with_phones, body, lines_of, lost, taking }

test "a profile can say what the caller's own labels fall under" {
  var ada = Contact.new("Ada"), recipient = Profile.standard(:v4)
  ada.add(:email("ada@example.org"), "Büro")
  recipient.broader_labels["büro"] = [:work]
  card = write(ada, recipient)
  expect body(card) == ["EMAIL;TYPE=work:ada@example.org"]
  expect lost(card) == [(1, :label([:work]))]
}

test "an entry matches however a label is capitalized, trimmed or composed, but not respaced" {
  var recipient = taking(:phone, Field { labels: [:cell, :home] })
  recipient.broader_labels["Work fax"] = [:cell]
  recipient.broader_labels["B\u{fc}ro"] = [:home]
  card = write(ada_with_phones([" work FAX ", "Work  fax", "Bu\u{308}ro"]), recipient)
  expect lines_of(card) == ["FN:Ada", "TEL;TYPE=cell:111", "TEL;TYPE=home:333", "TEL:222"]
  expect lost(card) == [(1, :label([:cell])), (2, :label([])), (3, :label([:home]))]
  expect not card.losses.any(loss => loss.is_in_note)
}

test "the profile's broader label overrides the guess beside a custom label too" {
  var recipient = taking(:phone, Field { labels: [:home, :work], takes_custom_labels: true })
  recipient.broader_labels["Desk"] = [:home]
  card = write(ada_with_phones(["Desk"]), recipient)
  expect lines_of(card) == ["FN:Ada", "item1.TEL;TYPE=home:111", "item1.X-ABLabel:Desk"]
  expect card.losses.is_empty()
}

test "a guess can misread a label, and the profile can correct it" {
  ada = ada_with_phones(["Car company"])
  var recipient = Profile.standard(:v3)
  expect body(write(ada, recipient)) == ["TEL;TYPE=car,work:111"]
  recipient.broader_labels["Car company"] = [:work]
  expect body(write(ada, recipient)) == ["TEL;TYPE=work:111"]
}
