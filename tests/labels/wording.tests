// Builds a label from words that are all true of a known number, so that a test can check that the
// card says nothing false of it. The words are sorted by what they mean in English, and not by the
// code.

import cardwriter { Field, Label, Version, write }
import sim
import ../helpers { ada_with_phones, taking }
import ../reader { read_card }

// Each of these words says that a number isn't for spoken calls.
pub table Service | label: Label | words: Str {
  fax             | :fax         | "Fax"
  pager           | :pager       | "Pager beeper"
  text            | :text        | "Text SMS"
  textphone       | :textphone   | "Textphone TTY"
}

pub type WordCount = Int where 0 <= it <= 3

// One of the telling words and some of the others, in any order.
pub fn described(telling: Str, others: Str, count: WordCount) -> Text {
  var words = List.filled_by(count, _ => sim.one_of(others.words().list()))
  words.insert(Sim.below(count + 1), sim.one_of(telling.words().list()))
  words.join(sim.one_of([" ", ", ", " - ", " (", "_"]))
}

pub fn labels_for(typed: Str, field: Field, version: Version) -> List<Label> {
  card = write(ada_with_phones([typed]), taking(:phone, field, version))
  phone = read_card(card.text).first_where(read => read.name == "TEL") else panic("it has no phone")
  expect not phone.types().has("pref")
  phone.labels()
}
