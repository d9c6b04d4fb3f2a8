fn nearest_of(typed: Str, supported: [Label]) -> (List<Label>, Bool) {
  found = Glossary.new(Map()).nearest(typed, supported)
  (found.labels, found.is_exact)
}

test nearest_of {
  " WORK ", [:home, :work]                   => ([:work], true)
  "Mobile", [:voice, :cell]                  => ([:cell], true)
  "Fax (work)", [:work, :fax]                => ([:fax, :work], true)
  "cell/mobile", [:cell]                     => ([:cell], true)
  "Work fax", [:work, :voice]                => ([:work], false)
  "iPhone", [:voice, :cell]                  => ([:cell], false)
  "iPhone", [:voice]                         => ([:voice], false)
  "cell", [:iphone]                          => ([], false)
  "fax", [:voice]                            => ([], false)
  "Summer house", [:home, :other]            => ([:home], false)
  "Office phone 2", [:work]                  => ([:work], false)
  "Not work", [:work]                        => ([], false)
  "Post office", [:work, :other]             => ([:other], false)
  "Work (private)", [:home, :work]           => ([:work], false)
  "Work/personal", [:home, :work]            => ([:work, :home], false)
  "Private office/fax", [:home, :work, :fax] => ([:work, :fax], false)
  "Private home office", [:home, :work]      => ([:home, :work], false)
  "Car pager", [:voice, :other]              => ([:other], false)
  "Mobile/fax", [:voice, :fax]               => ([:voice, :fax], false)
  "Landline/fax", [:voice, :fax]             => ([:voice, :fax], false)
  "Mobile voice, SMS", [:voice]              => ([:voice], false)
  "Not home/work", [:home, :work]            => ([], false)
  "--", [:work]                              => ([], false)
}

test "a caller's own broader labels come before the usual ones, but after an exact match" {
  var own = Map<Text, List<Label>>()
  own["Büro"] = [:work]
  own["Desk"] = [:home]
  own["Home"] = [:work]
  glossary = Glossary.new(own)
  expect glossary.nearest("BÜRO", [:home, :work]) == Match { labels: [:work], is_exact: false }
  expect glossary.nearest("desk", [:home, :work]) == Match { labels: [:home], is_exact: false }
  expect glossary.nearest("home", [:home, :work]) == Match { labels: [:home], is_exact: true }
}

test "a caller's own label for a mobile fax doesn't become `voice` either" {
  var own = Map<Text, List<Label>>()
  own["Handyfax"] = [:cell, :fax]
  expect Glossary.new(own).nearest("Handyfax", [:voice, :fax]).labels == [:fax]
}

// The built-in words that fall under each standard label, without meaning quite the same.
table narrower_words(label: Label) -> Str {
  :home      => "house apartment flat cottage residence personal private"
  :work      => "office business company desk job"
  :cell      => "android smartphone cellphone"
  :voice     => "landline"
  :text      => "sms"
  :pager     => "beeper"
  :textphone => "tty"
  :postal    => "mailing"
  :parcel    => "shipping delivery"
  else       => ""
}

test "each built-in word stands for its own broader label, and for no other" {
  for label in Label.all {
    others = Label.all.filter(other => other != label and other is not :voice | :other)
    for word in narrower_words(label).words() {
      expect nearest_of(word, Label.all) == ([label], false)
      expect nearest_of(word, others) == ([], false)
    }
  }
}

test "a standard label's name stands for exactly that label" {
  for label in Label.all { expect nearest_of(label.name, Label.all) == ([label], true) }
  expect nearest_of(each("mobile", "cellular"), Label.all) == ([:cell], true)
}

test "an unsupported standard label gives way to the nearest broader one, or to `other`" {
  label = each(Label.all)
  expected: List<Label> = match label {
    :iphone | :car => [:cell]
    :cell => [:voice]
    :other => []
    else => [:other]
  }

  expect nearest_of(label.name, Label.all.filter(other => other != label)) == (expected, false)
}

test "a filler word stands for nothing, and makes a match inexact" {
  filler =
    each("phone telephone number line email address direct second summer holiday 12".words().list())
  expect nearest_of("work {filler}", Label.all) == ([:work], false)
  expect nearest_of(filler, Label.all) == ([:other], false)
}

test "a word that only has a digit in it isn't a filler" {
  expect nearest_of("work until2020", [:work]) == ([], false)
}

test "any separator may stand between two words" {
  separator = each(" ", "\t", "\u{a0}", ",", "/", "-", "_", "(", ")")
  expect nearest_of("work{separator}fax", Label.all) == ([:work, :fax], true)
}

fn is_fax_label(typed: Str) -> Bool { Glossary.new(Map()).means_fax(typed) }

test is_fax_label {
  " FAX "             => true
  "Fax (work)"        => true
  "Phone-fax 2"       => true
  "Private fax"       => true
  "Landline fax"      => true
  "Phone/fax"         => false
  "Work fax/home fax" => false
  "Fax/"              => false
  "Fax, VOICE"        => false
  "Not fax"           => false
  "Telefax"           => false
  "Fax2"              => false
  "Pager"             => false
  ""                  => false
}

test "any known word but `voice` may stand beside `fax`" {
  for label in Label.all {
    expect is_fax_label("{label.name} fax") == (label is not :voice)
    for word in narrower_words(label).words() { expect is_fax_label("fax {word}") }
  }
}

test "a caller's own entry alone says whether a whole label is a fax" {
  var own = Map<Text, List<Label>>()
  own["Telefax"] = [:work, :fax]
  own["Tel/fax"] = [:fax]
  own["Fax"] = [:work]
  own["Office fax"] = [:fax, :voice]
  glossary = Glossary.new(own)
  expect glossary.means_fax(each("TELEFAX", "tel/fax", "Fax 2"))
  expect not glossary.means_fax(each("fax", "Office fax", "Telefax 2"))
}

test "of two entries that differ only in case, the later says whether it's a fax" {
  var own = Map<Text, List<Label>>()
  own["Telefax"] = [:voice]
  own["TELEFAX"] = [:fax]
  expect Glossary.new(own).means_fax("Telefax")
  own["telefax"] = []
  expect not Glossary.new(own).means_fax("Telefax")
}
