// What a card has in place of a label that the recipient doesn't know: a custom label, the nearest
// broader one, or none.

import cardwriter { Contact, Detail, Field, Kind, Label, Profile, Version, write }
import ../helpers { ada_with_phones, body, lost, sample, taking }
import ../reader { name_of, read_card }

const mixed_labels: List<Text> = ["Work fax", "iPhone", "Boat; aft\ncabin", " "]

test "a label that is broadened or dropped is reported" {
  card = write(ada_with_phones(mixed_labels), Profile.standard(each(:v3, :v4)))
  expect body(card) == ["TEL;TYPE=cell:222", "TEL:333", "TEL:444", "TEL;TYPE=work,fax:111"]
  expect lost(card) == [(2, :label([:cell])), (3, :label([]))]
}

test "a recipient that takes custom labels loses none" {
  field = Field { labels: [:work, :fax, :cell], takes_custom_labels: true }
  card = write(ada_with_phones(mixed_labels), taking(:phone, field))
  expect card.losses.is_empty()
  expect body(card) == [
    "item1.TEL;TYPE=cell:222",
    "item1.X-ABLabel:iPhone",
    "item2.TEL:333",
    `item2.X-ABLabel:Boat\; aft\ncabin`,
    "TEL:444",
    "TEL;TYPE=work,fax:111",
  ]
}

const listed: Map<Text, List<Label>> =
  Map.of_pairs([("Desk", [:home]), ("Büro", [:work]), ("Handy", [:cell]), ("Job", [])])

// What each label falls under, given that list, from the narrowest to the broadest.
table Typed            | label: Str  | falls_under: Str {
  unknown              | "Warehouse" | "other"
  partly_unknown       | "Not work"  | "other"
  guessed              | "Office"    | "work other"
  guessed_narrow       | "Android"   | "cell voice other"
  listed               | "BÜRO"      | "work other"
  listed_narrow        | "Handy"     | "cell voice other"
  listed_against_guess | "Desk"      | "home other"
  listed_under_nothing | "Job"       | "other"
  partly_listed        | "Desk 2"    | "work other"
}

test "a label becomes the nearest broader one that the field knows, and no other" {
  (version, kind, takes_custom_labels) = (each(Version.all), each(Kind.all), each(false, true))
  for labels in label_sets() {
    for typed in Typed.all {
      check_replacement(typed, kind, Field { labels, takes_custom_labels }, version)
    }
  }
}

// Every choice of the labels in the table, both with all the rest and without them.
fn label_sets() -> List<List<Label>> {
  telling: List<Label> = [:home, :work, :cell, :voice, :other]
  var sets: List<List<Label>> = [[], Label.all.filter(label => not telling.has(label))]
  for label in telling { sets.append(sets.map(labels => labels + [label])) }
  sets
}

fn check_replacement(typed: Typed, kind: Kind, field: Field, version: Version) {
  var recipient = taking(kind, field, version)
  recipient.broader_labels = listed
  card = write(Contact { details: [Detail { value: sample(kind), label: typed.label }] }, recipient)
  [written] = read_card(card.text).filter(read => read.name == name_of(kind, version))
    else panic("the detail should have one field")

  nearest = typed.falls_under.words()
    .filter_map(name => Label.from_name(name))
    .filter(label => field.labels.has(label))
    .first()
  expect written.parameters.get("TYPE") == nearest?.name
  if field.takes_custom_labels {
    expect written.custom_label == typed.label and card.losses.is_empty()
  } else {
    expect written.custom_label is none
    expect lost(card) == [(0, :label(if nearest is some(label) { [label] } else { [] }))]
  }
}
