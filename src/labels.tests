fn nearest_of(typed: Str, supported: [Label]) -> (List<Label>, Bool) {
  found = Glossary.new(Map()).nearest(typed, supported)
  (found.labels, found.is_exact)
}

test nearest_of {
  " WORK ", [:home, :work]        => ([:work], true)
  "Mobile", [:voice, :cell]       => ([:cell], true)
  "Fax (work)", [:work, :fax]     => ([:fax, :work], true)
  "cell/mobile", [:cell]          => ([:cell], true)
  "Work fax", [:work, :voice]     => ([:work], false)
  "iPhone", [:voice, :cell]       => ([:cell], false)
  "iPhone", [:voice]              => ([:voice], false)
  "cell", [:iphone]               => ([], false)
  "fax", [:voice]                 => ([], false)
  "Summer house", [:home, :other] => ([:home], false)
  "Office phone 2", [:work]       => ([:work], false)
  "Not work", [:work]             => ([], false)
  "Post office", [:work, :other]  => ([:other], false)
  "--", [:work]                   => ([], false)
}

test "a caller's own broader labels come before the usual ones, but after an exact match" {
  var own = Map<Text, List<Label>>()
  own["Büro"] = [:work]
  own["Desk"] = [:home]
  own["Home"] = [:work]
  glossary = Glossary.new(own)
  expect glossary.nearest("BÜRO", [:home, :work]) == Match { labels: [:work], is_exact: false }
  expect glossary.nearest("desk", [:home, :work]) == Match { labels: [:home], is_exact: false }
  expect glossary.nearest("home", [:home, :work]) == Match { labels: [:home], is_exact: true }
}
