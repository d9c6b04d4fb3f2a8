// Which numbers are faxes, and how they give way to ones that can be called.

import cardwriter { Contact, Field, Preference, Profile, Version, write }
import ../helpers { ada_with_phones, body, lines_of, lost, taking }

test "a car kit that takes one number gets the mobile, and not the fax" {
  car_kit = taking(:phone, Field { max_values: 1, labels: [:home, :work, :cell] }, :v2_1)
  card = write(ada_with_phones(["Work fax", "Mobile"]), car_kit)
  expect card.text.lines()[3..] == ["FN:Ada", "TEL;CELL:222", "END:VCARD"]
  expect lost(card) == [(1, :value(:outranked))]
}

test "faxes come last, and each group keeps its order" {
  card = write(ada_with_phones(["Fax", "Home", "Work fax", ""]), Profile.standard(:v3))
  expect body(card) == ["TEL;TYPE=home:222", "TEL:444", "TEL;TYPE=fax:111", "TEL;TYPE=work,fax:333"]
  expect card.losses.is_empty()
}

test "the first fax gets the room that's left, even if the recipient doesn't know `fax`" {
  recipient = taking(:phone, Field { max_values: 2, labels: [:work, :cell] })
  card = write(ada_with_phones(["Work fax", "Home fax", "Mobile"]), recipient)
  expect body(card) == ["TEL;TYPE=cell:333", "TEL;TYPE=work:111"]
  expect lost(card) == [(1, :label([:work])), (2, :value(:outranked))]
}

test "a fax gives way to a number with no label" {
  label = each("FAX 2", "Fax number", "Mobile fax", "Landline fax")
  card =
    write(ada_with_phones([label, ""]), taking(:phone, Field { max_values: 1 }, each(Version.all)))
  expect body(card) == ["TEL:222"]
  expect lost(card) == [(1, :value(:outranked))]
}

test "a number that may take calls keeps its place" {
  label = each("Phone/fax", "Voice fax", "Not fax", "Telefax", "Pager")
  card = write(ada_with_phones([label, ""]), taking(:phone, Field { max_values: 1 }))
  expect body(card) == ["TEL:111"]
  expect lost(card) == [(1, :label([])), (2, :value(:outranked))]
}

test "a profile can say which of the caller's labels are faxes" {
  var recipient = taking(:phone, Field { labels: [:voice, :fax] })
  recipient.broader_labels["Telefax"] = [:fax]
  recipient.broader_labels["Office fax"] = [:voice, :fax]
  card = write(ada_with_phones(["TELEFAX", "Office fax", ""]), recipient)
  expect body(card) == ["TEL;TYPE=voice,fax:222", "TEL:333", "TEL;TYPE=fax:111"]
  expect lost(card) == [(1, :label([:fax])), (2, :label([:voice, :fax]))]
}

test "a fax that loses its place goes in the note" {
  var ada = ada_with_phones(["Fax", "Home"])
  var recipient = Profile { version: :v3, moves_to_note: true }
  ada.add(:phone("333"), "Mobile", preference: 1)
  recipient.fields[:phone] = Field {
    max_values: 2,
    labels: [:home, :cell, :fax],
    takes_preference: true,
  }

  recipient.fields[:note] = Field {}
  card = write(ada, recipient)
  expect body(card) == ["TEL;TYPE=cell,pref:333", "TEL;TYPE=home:222", "NOTE:Phone (Fax): 111"]
  expect lost(card) == [(1, :value(:outranked))] and card.losses[0].is_in_note
}

test "only a phone can be a fax" {
  var ada = ada_with_phones(["Fax"])
  var recipient = taking(:phone, Field { max_values: 1, labels: [:fax] })
  ada.add(:email("fax@a.example"), "Fax")
  ada.add(:email("ada@a.example"))
  recipient.fields[:email] = Field { max_values: 1 }
  card = write(ada, recipient)
  expect body(card) == ["TEL;TYPE=fax:111", "EMAIL:fax@a.example"]
  expect lost(card) == [(2, :label([])), (3, :value(:outranked))]
}

test "a number with a blank label isn't a fax, whatever the profile lists" {
  blank = each("", " ", "\u{200b}")
  var recipient = taking(:phone, Field { max_values: 1 })
  recipient.broader_labels[blank] = [:fax]
  expect body(write(ada_with_phones([blank, "Home"]), recipient)) == ["TEL:111"]
}

test "a fax doesn't give way to a blank number" {
  var ada = ada_with_phones(["Fax"])
  ada.add(:phone(" "), "Mobile")
  card = write(ada, taking(:phone, Field { max_values: 1, labels: [:fax] }))
  expect body(card) == ["TEL;TYPE=fax:111"]
  expect lost(card) == [(2, :value(:blank))]
}

// The number that's left of a fax and then a mobile with these preferences, given room for one.
fn survivor(of_fax: Preference?, of_mobile: Preference?) -> Text {
  var ada = Contact.new("Ada")
  ada.add(:phone("fax"), "Fax", of_fax)
  ada.add(:phone("mobile"), "Mobile", of_mobile)
  body(write(ada, taking(:phone, Field { max_values: 1 }))).join(" ")
}

test survivor {
  none, none => "TEL:mobile"
  1, 1       => "TEL:mobile"
  2, 1       => "TEL:mobile"
  none, 100  => "TEL:mobile"
  1, 2       => "TEL:fax"
  100, none  => "TEL:fax"
}

fn ada_with_favorite_fax() -> Contact {
  var ada = ada_with_phones(["Fax"])
  ada.add(:phone("222"), "Work fax", preference: 1)
  ada.add(:phone("333"), "Home")
  ada.add(:phone("444"), "Mobile", preference: 2)
  ada
}

test "a preferred fax comes after the other numbers too, and keeps its preference" {
  card = write(ada_with_favorite_fax(), Profile.standard(:v4))
  expect body(card) == [
    "TEL;PREF=2;TYPE=cell:444", "TEL;TYPE=home:333", "TEL;PREF=1;TYPE=work,fax:222",
    "TEL;TYPE=fax:111",
  ]
  expect card.losses.is_empty()
}

test "a favorite fax keeps its place and the one mark of 3.0" {
  field = Field { max_values: 2, labels: [:work, :fax, :cell], takes_preference: true }
  card = write(ada_with_favorite_fax(), taking(:phone, field, :v3))
  expect body(card) == ["TEL;TYPE=cell:444", "TEL;TYPE=work,fax,pref:222"]
  expect lost(card) == [(1, :value(:outranked)), (3, :value(:outranked)), (4, :preference)]
}

test "a shared line takes the one place from a fax before it and a mobile after it" {
  car_kit = taking(:phone, Field { max_values: 1, labels: [:voice, :cell, :fax] }, :v2_1)
  card = write(ada_with_phones(["Fax:", "Phone/fax", "Mobile"]), car_kit)
  expect lines_of(card) == ["N:;Ada;;;", "FN:Ada", "TEL;VOICE;FAX:222"]
  expect lost(card)
    == [(1, :value(:outranked)), (2, :label([:voice, :fax])), (3, :value(:outranked))]
  expect not card.losses.any(loss => loss.is_in_note)
}
