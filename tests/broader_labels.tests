// Checks exactly which labels a card has in place of a typed one, for every kind of detail.

import cardwriter { Contact, Detail, Field, Kind, Label, Version, write }
import ./helpers { lost, sample, taking }
import ./reader { name_of, read_card }

const listed: Map<Text, List<Label>> =
  Map.of_pairs([("Desk", [:home]), ("Büro", [:work]), ("Handy", [:cell]), ("Job", [])])

// What each label falls under, given that list, from the narrowest to the broadest.
table Typed            | label: Str  | falls_under: Str {
  unknown              | "Warehouse" | "other"
  partly_unknown       | "Not work"  | "other"
  guessed              | "Office"    | "work other"
  guessed_narrow       | "Android"   | "cell voice other"
  listed               | "BÜRO"      | "work other"
  listed_narrow        | "Handy"     | "cell voice other"
  listed_against_guess | "Desk"      | "home other"
  listed_under_nothing | "Job"       | "other"
  partly_listed        | "Desk 2"    | "work other"
}

test "a label becomes the nearest broader one that the field knows, and no other" {
  (version, kind, takes_custom_labels) = (each(Version.all), each(Kind.all), each(false, true))
  for labels in label_sets() {
    for typed in Typed.all {
      check_label(typed, kind, Field { labels, takes_custom_labels }, version)
    }
  }
}

// Every choice of the labels in the table, both with all the rest and without them.
fn label_sets() -> List<List<Label>> {
  telling: List<Label> = [:home, :work, :cell, :voice, :other]
  var sets: List<List<Label>> = [[], Label.all.filter(label => not telling.has(label))]
  for label in telling { sets.append(sets.map(labels => labels + [label])) }
  sets
}

fn check_label(typed: Typed, kind: Kind, field: Field, version: Version) {
  var recipient = taking(kind, field, version)
  recipient.broader_labels = listed
  card = write(Contact { details: [Detail { value: sample(kind), label: typed.label }] }, recipient)
  [written] = read_card(card.text).filter(read => read.name == name_of(kind, version))
    else panic("the detail should have one field")

  nearest = typed.falls_under.words()
    .filter_map(name => Label.from_name(name))
    .filter(label => field.labels.has(label))
    .first()
  expect written.parameters.get("TYPE") == nearest?.name
  if field.takes_custom_labels {
    expect written.custom_label == typed.label and card.losses.is_empty()
  } else {
    expect written.custom_label is none
    expect lost(card) == [(0, :label(if nearest is some(label) { [label] } else { [] }))]
  }
}
