import ./helpers { narrower_words }

fn is_fax_label(typed: Str) -> Bool { means_fax(typed, Glossary.new(Map())) }

test is_fax_label {
  " FAX "             => true
  "Fax (work)"        => true
  "Phone-fax 2"       => true
  "Private fax"       => true
  "Landline fax"      => true
  "Phone/fax"         => false
  "Work fax/home fax" => false
  "Fax/"              => false
  "Fax, VOICE"        => false
  "Not fax"           => false
  "Telefax"           => false
  "Fax2"              => false
  "Pager"             => false
  ""                  => false
}

test "any known word but `voice` may stand beside `fax`" {
  for label in Label.all {
    expect is_fax_label("{label.name} fax") == (label is not :voice)
    for word in narrower_words(label).words() { expect is_fax_label("fax {word}") }
  }
}

test "a caller's own entry alone says whether a whole label is a fax" {
  var own = Map<Text, List<Label>>()
  own["Telefax"] = [:work, :fax]
  own["Tel/fax"] = [:fax]
  own["Fax"] = [:work]
  own["Office fax"] = [:fax, :voice]
  glossary = Glossary.new(own)
  expect means_fax(each("TELEFAX", "tel/fax", "Fax 2"), glossary)
  expect not means_fax(each("fax", "Office fax", "Telefax 2"), glossary)
}

test "of two entries that differ only in case, the later says whether it's a fax" {
  var own = Map<Text, List<Label>>()
  own["Telefax"] = [:voice]
  own["TELEFAX"] = [:fax]
  expect means_fax("Telefax", Glossary.new(own))
  own["telefax"] = []
  expect not means_fax("Telefax", Glossary.new(own))
}
