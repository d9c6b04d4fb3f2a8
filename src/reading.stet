// What a receiving program finds in a card's text. Only claims use this, and it shares nothing with
// the code that writes a card.

import ./syntax { Version }
import ./text/escaping { read_parts }
import ./text/escaping_2_1 { read_parts_2_1 }
import ./text/folding { unfolded }
import ./text/lines { split_lines }
import ./text/quoting { unquoted_lines }

// A line such as `item1.TEL;TYPE=work,fax:111`. The group is empty if it has none.
pub spec data ReadField {
  group: List<u8> = [],
  name: List<u8>,
  parameters: List<Parameter> = [],
  parts: List<List<u8>>,
}

pub spec data Parameter { name: List<u8>, values: List<List<u8>> }

// The values of every parameter that has this name.
pub spec fn ReadField.values_of(self, name: [u8]) -> [[u8]] {
  @parameters.flat_map(parameter => if parameter.name == name { parameter.values } else { [] })
}

pub spec fn read_card(text: [u8], version: Version) -> [ReadField] {
  lines = if version is :v2_1 { unquoted_lines(text) } else { split_lines(unfolded(text)) }
  lines.map(line => read_field(line, version))
}

pub spec fn read_field(line: [u8], version: Version) -> ReadField {
  opaque

  (head, value) = line.cut(':')
  words = head.parts(';')
  (before_dot, after_dot) = words[0].cut('.')
  name = after_dot else before_dot
  ReadField {
    group: if after_dot is none { [] } else { before_dot },
    name,
    parameters: read_parameters(words[1..], version),
    parts: if value is some(text) { read_value(name, text, version) } else { [] },
  }
}

// The bare words of 2.1 are short for the values of TYPE.
pub spec fn read_parameters(words: [[u8]], version: Version) -> [Parameter] {
  if version is not :v2_1 { return words.map(word => read_parameter(word)) }
  if words.is_empty() { return [] }
  [Parameter { name: "TYPE", values: words.map(word => word.lower_ascii()) }]
}

pub spec fn read_parameter(word: [u8]) -> Parameter {
  (name, values) = word.cut('=')
  Parameter { name, values: if values is some(list) { list.parts(',') } else { [] } }
}

// A URL has no escapes or separators. In 2.1, only the three fields that have parts do.
pub spec fn read_value(name: [u8], value: [u8], version: Version) -> [[u8]] {
  if version is not :v2_1 {
    return if name == "URL" { [value] } else { read_parts(value) }
  }

  if name == "N" or name == "ORG" or name == "ADR" { read_parts_2_1(value) } else { [value] }
}
