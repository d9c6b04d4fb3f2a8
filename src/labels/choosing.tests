import ./helpers { narrower_words }

fn nearest_of(typed: Str, supported: [Label]) -> (List<Label>, Bool) {
  found = nearest_match(typed, supported, Glossary.new(Map()))
  (found.labels, found.is_exact)
}

test nearest_of {
  " WORK ", [:home, :work]                   => ([:work], true)
  "Mobile", [:voice, :cell]                  => ([:cell], true)
  "Fax (work)", [:work, :fax]                => ([:fax, :work], true)
  "cell/mobile", [:cell]                     => ([:cell], true)
  "Work fax", [:work, :voice]                => ([:work], false)
  "iPhone", [:voice, :cell]                  => ([:cell], false)
  "iPhone", [:voice]                         => ([:voice], false)
  "cell", [:iphone]                          => ([], false)
  "fax", [:voice]                            => ([], false)
  "Summer house", [:home, :other]            => ([:home], false)
  "Office phone 2", [:work]                  => ([:work], false)
  "Not work", [:work]                        => ([], false)
  "Post office", [:work, :other]             => ([:other], false)
  "Work (private)", [:home, :work]           => ([:work], false)
  "Work/personal", [:home, :work]            => ([:work, :home], false)
  "Private office/fax", [:home, :work, :fax] => ([:work, :fax], false)
  "Private home office", [:home, :work]      => ([:home, :work], false)
  "Car pager", [:voice, :other]              => ([:other], false)
  "Mobile/fax", [:voice, :fax]               => ([:voice, :fax], false)
  "Landline/fax", [:voice, :fax]             => ([:voice, :fax], false)
  "Mobile voice, SMS", [:voice]              => ([:voice], false)
  "Not home/work", [:home, :work]            => ([], false)
  "--", [:work]                              => ([], false)
}

test "a caller's own broader labels come before the usual ones, but after an exact match" {
  var own = Map<Text, List<Label>>()
  own["Büro"] = [:work]
  own["Desk"] = [:home]
  own["Home"] = [:work]
  glossary = Glossary.new(own)
  expect nearest_match("BÜRO", [:home, :work], glossary)
    == Match { labels: [:work], is_exact: false }
  expect nearest_match("desk", [:home, :work], glossary)
    == Match { labels: [:home], is_exact: false }
  expect nearest_match("home", [:home, :work], glossary)
    == Match { labels: [:home], is_exact: true }
}

test "a caller's own label for a mobile fax doesn't become `voice` either" {
  var own = Map<Text, List<Label>>()
  own["Handyfax"] = [:cell, :fax]
  expect nearest_match("Handyfax", [:voice, :fax], Glossary.new(own)).labels == [:fax]
}

test "each built-in word stands for its own broader label, and for no other" {
  for label in Label.all {
    others = Label.all.filter(other => other != label and other is not :voice | :other)
    for word in narrower_words(label).words() {
      expect nearest_of(word, Label.all) == ([label], false)
      expect nearest_of(word, others) == ([], false)
    }
  }
}

test "a standard label's name stands for exactly that label" {
  for label in Label.all { expect nearest_of(label.name, Label.all) == ([label], true) }
  expect nearest_of(each("mobile", "cellular"), Label.all) == ([:cell], true)
}

test "an unsupported standard label gives way to the nearest broader one, or to `other`" {
  label = each(Label.all)
  expected: List<Label> = match label {
    :iphone | :car => [:cell]
    :cell => [:voice]
    :other => []
    else => [:other]
  }

  expect nearest_of(label.name, Label.all.filter(other => other != label)) == (expected, false)
}

test "a filler word stands for nothing, and makes a match inexact" {
  filler =
    each("phone telephone number line email address direct second summer holiday 12".words().list())
  expect nearest_of("work {filler}", Label.all) == ([:work], false)
  expect nearest_of(filler, Label.all) == ([:other], false)
}

test "a word that only has a digit in it isn't a filler" {
  expect nearest_of("work until2020", [:work]) == ([], false)
}

test "any separator may stand between two words" {
  separator = each(" ", "\t", "\u{a0}", ",", "/", "-", "_", "(", ")")
  expect nearest_of("work{separator}fax", Label.all) == ([:work, :fax], true)
}
