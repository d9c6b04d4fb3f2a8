// Lemmas about reading a line of a card.

part of syntax

// Whether a text has only letters, digits and dashes, so that nothing in it is a separator.
spec fn is_token(text: [u8]) -> Bool {
  every byte in text { byte is 'a'..='z' | 'A'..='Z' | '0'..='9' | '-' }
}

spec fn is_word(text: [u8]) -> Bool {
  every byte in text { byte is 'a'..='z' }
}

// Whether a text can follow a field's name, and is then read as these parameters.
spec fn spells_parameters(text: [u8], expected: [Parameter], version: Version) -> Bool {
  is_printable(text)
    and not text.has(':')
    and text.parts(';')[0].is_empty()
    and read_parameters(text.parts(';')[1..], version) == expected
    and (version is not :v2_1 or every byte in text { byte is 'A'..='Z' | ';' })
}

// Whether a text has these words in capitals, each after a semicolon.
spec fn spells_words(text: [u8], words: [[u8]]) -> Bool {
  text.parts(';')[0].is_empty()
    and text.parts(';')[1..].map(word => word.lower_ascii()) == words
    and every byte in text { byte is 'A'..='Z' | ';' }
}

// Whether a head and a value can be laid out, and are then read as this field.
spec fn spells_field(head: [u8], value: [u8], field: ReadField, version: Version) -> Bool {
  line = head + [':'] + value
  read_field(line, version) == field
    and if version is :v2_1 { is_head(head) } else { line[0] > ' ' and is_printable(line) }
}

spec fn spells_each_field(lines: [ContentLine], fields: [ReadField], version: Version) -> Bool {
  lines.size == fields.size
    and every at, line in lines { spells_field(line.head, line.value, fields[at], version) }
}

// Whether a text needs no escapes in a value.
spec fn needs_no_escapes(text: [u8]) -> Bool {
  is_printable(text) and every byte in text { byte is not '\\' | ',' | ';' }
}

proof fn reads_unescaped_value(value: [u8]) {
  require needs_no_escapes(value)
  claim read_parts(value) == [value]
}

proof fn reads_list(tokens: [[u8]]) {
  require tokens.size > 0 and every token in tokens { is_token(token) }
  decreases tokens.size
  claim tokens.join(",").parts(',') == tokens
  claim every byte in tokens.join(",") { byte is 'a'..='z' | 'A'..='Z' | '0'..='9' | '-' | ',' }

  front = tokens[..tokens.size - 1]
  if front.size > 0 { reads_list(front) }
}

proof fn adds_parameter(text: [u8], before: [Parameter], name: [u8], values: [[u8]]) {
  require spells_parameters(text, before, :v4) and is_token(name)
  require values.size > 0 and every value in values { is_token(value) }
  claim spells_parameters(
    text + [';'] + name + ['='] + values.join(","),
    before + [Parameter { name, values }],
    :v4,
  )

  word = name + ['='] + values.join(",")
  reads_list(values)
  cut_join(name, '=', values.join(","))
  parts_join(text, ';', word)
}

proof fn adds_word(text: [u8], before: [[u8]], name: [u8], word: [u8]) {
  require spells_words(text, before) and is_word(name)
  require word.size == name.size and every at in 0..name.size { word[at] == name[at].upper_ascii() }
  claim spells_words(text + [';'] + word, before + [name])
}

// The start of a line, up to its parameters.
spec fn grouped(group: [u8], text: [u8]) -> [u8] {
  if group.is_empty() { text } else { group + ['.'] + text }
}

proof fn reads_line(field: ReadField, middle: [u8], value: [u8], version: Version) {
  require is_token(field.group) and is_token(field.name) and field.name.size > 0
  require spells_parameters(middle, field.parameters, version)
  require version is :v2_1 or is_printable(value)
  require read_value(field.name, value, version) == field.parts
  claim spells_field(grouped(field.group, field.name + middle), value, field, version)

  start = grouped(field.group, field.name)
  line = start + middle + [':'] + value
  cut_join(field.group, '.', field.name)
  prove read_field(line, version) == field
}

proof fn reads_plain_line(name: [u8], value: [u8], version: Version) {
  require is_token(name) and name.size > 0 and needs_no_escapes(value)
  require name != "N" and name != "ORG" and name != "ADR"
  claim spells_field(name, value, ReadField { name, parts: [value] }, version)

  reads_unescaped_value(value)
}

proof fn label_is_word(label: Label) { claim is_word(label.name) }
