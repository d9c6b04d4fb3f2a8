// Lemmas about reading a line of a card.

part of syntax

// Whether a text has only letters, digits and dashes, so that nothing in it is a separator.
spec fn is_token(text: [u8]) -> Bool {
  every byte in text { byte is 'a'..='z' | 'A'..='Z' | '0'..='9' | '-' }
}

// Whether a text can follow a field's name, and is then read as these parameters.
spec fn spells_parameters(text: [u8], expected: [Parameter]) -> Bool {
  is_printable(text)
    and not text.has(':')
    and text.parts(';')[0].is_empty()
    and text.parts(';')[1..].map(word => read_parameter(word)) == expected
}

// Whether a text can stand as a line, and is then read as this field.
spec fn spells(line: [u8], field: ReadField) -> Bool {
  line.size > 0 and line[0] > ' ' and is_printable(line) and read_field(line) == field
}

spec fn spell(lines: [ContentLine], fields: [ReadField]) -> Bool {
  lines.size == fields.size and every at, line in lines { spells(line.whole(), fields[at]) }
}

// Whether a text needs no escapes in a value.
spec fn is_plain(text: [u8]) -> Bool {
  is_printable(text) and every byte in text { byte is not '\\' | ',' | ';' }
}

proof fn reads_plain_value(value: [u8]) {
  require is_plain(value)
  claim read_parts(value) == [value]
}

proof fn reads_list(tokens: [[u8]]) {
  require tokens.size > 0 and every token in tokens { is_token(token) }
  decreases tokens.size
  claim tokens.join(",").parts(',') == tokens
  claim every byte in tokens.join(",") { byte is 'a'..='z' | 'A'..='Z' | '0'..='9' | '-' | ',' }

  front = tokens[..tokens.size - 1]
  if front.size > 0 { reads_list(front) }
}

proof fn adds_parameter(text: [u8], before: [Parameter], name: [u8], values: [[u8]]) {
  require spells_parameters(text, before) and is_token(name)
  require values.size > 0 and every value in values { is_token(value) }
  claim spells_parameters(
    text + [';'] + name + ['='] + values.join(","),
    before + [Parameter { name, values }],
  )

  word = name + ['='] + values.join(",")
  reads_list(values)
  cut_join(name, '=', values.join(","))
  parts_join(text, ';', word)
}

// The start of a line, up to its parameters.
spec fn grouped(group: [u8], text: [u8]) -> [u8] {
  if group.is_empty() { text } else { group + ['.'] + text }
}

proof fn reads_line(field: ReadField, middle: [u8], value: [u8]) {
  require is_token(field.group) and is_token(field.name) and field.name.size > 0
  require spells_parameters(middle, field.parameters)
  require is_printable(value) and read_value(field.name, value) == field.parts
  claim spells(grouped(field.group, field.name + middle + [':'] + value), field)

  start = grouped(field.group, field.name)
  line = start + middle + [':'] + value
  cut_join(field.group, '.', field.name)
  prove read_field(line) == field
}

proof fn reads_plain_line(name: [u8], value: [u8]) {
  require is_token(name) and name.size > 0 and is_plain(value)
  claim spells(name + [':'] + value, ReadField { name, parts: [value] })

  reads_plain_value(value)
}

proof fn label_is_token(label: Label) { claim is_token(label.name) }
