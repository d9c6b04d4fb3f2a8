// What a receiving program finds in a card's text. Only claims use this, and it shares nothing with
// the code that writes a card.

import ./escaping { read_parts }
import ./folding { split_lines, unfolded }

// A line such as `item1.TEL;TYPE=work,fax:111`. The group is empty if it has none.
pub spec data ReadField {
  group: List<u8> = [],
  name: List<u8>,
  parameters: List<Parameter> = [],
  parts: List<List<u8>>,
}

pub spec data Parameter { name: List<u8>, values: List<List<u8>> }

// The values of every parameter that has this name.
pub spec fn ReadField.values_of(self, name: [u8]) -> [[u8]] {
  @parameters.flat_map(parameter => if parameter.name == name { parameter.values } else { [] })
}

pub spec fn read_card(text: [u8]) -> [ReadField] {
  split_lines(unfolded(text)).map(line => read_field(line))
}

pub spec fn read_field(line: [u8]) -> ReadField {
  opaque

  (head, value) = line.cut(':')
  words = head.parts(';')
  (before_dot, after_dot) = words[0].cut('.')
  name = after_dot else before_dot
  ReadField {
    group: if after_dot is none { [] } else { before_dot },
    name,
    parameters: words[1..].map(word => read_parameter(word)),
    parts: if value is some(text) { read_value(name, text) } else { [] },
  }
}

pub spec fn read_parameter(word: [u8]) -> Parameter {
  (name, values) = word.cut('=')
  Parameter { name, values: if values is some(list) { list.parts(',') } else { [] } }
}

// A URL has no escapes or separators.
pub spec fn read_value(name: [u8], value: [u8]) -> [[u8]] {
  if name == "URL" { [value] } else { read_parts(value) }
}
